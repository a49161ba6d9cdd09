// Why one pass over the readings in tray order finds each part's latest, and the one before it.
part of batch

spec fn is_tray_order(order: [Size], readings: [Reading]) -> Bool {
  (every index in order { index < readings.size })
    and (every index in 0..readings.size {
      any at in 0..order.size { order[at] == index }
    })
    and every j in 0..order.size {
      every i in 0..j {
        (a, b) = (readings[order[i]].position.key, readings[order[j]].position.key)
        a < b or (a == b and order[i] < order[j])
      }
    }
}

spec fn Batch.ends_before(self, key: [u8]) -> Bool {
  @positions.all(position => position.key < key) and @held_back.all(held => held.position.key < key)
}

spec fn is_curve_of(curve: Curve?, reading: Reading?, session: Session) -> Bool {
  if reading is some(taken) {
    curve is some(offsets) and is_corrected(offsets, taken, session)
  } else {
    curve is none
  }
}

proof fn next_in_order(order: [Size], at: Int, session: Session, limits: Limits) {
  require is_tray_order(order, session.readings), 0 <= at < order.size - 1

  spec reading = session.readings[order[at]]
  spec key = session.readings[order[at + 1]].position.key
  spec found = previous(order[at + 1], session, limits)
  claim if reading.position.key != key {
    reading.position.key < key and found is none
  } else {
    not is_latest(session.readings, order[at])
      and found
        == if is_sound(reading, session, limits) {
          some(reading)
        } else {
          previous(order[at], session, limits)
        }
  }

  others_are_skipped(
    key,
    if reading.position.key == key { order[at] + 1 } else { 0 },
    order[at + 1],
    session,
    limits,
  )
}

proof fn others_are_skipped(key: [u8], from: Int, to: Int, session: Session, limits: Limits) {
  require 0 <= from <= to <= session.readings.size
  require every index in from..to { session.readings[index].position.key != key }
  claim last_sound(key, to, session, limits) == last_sound(key, from, session, limits)
}
