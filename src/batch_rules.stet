// The rules for trusting a reading, as the screen's claims state them.
part of batch

// A reading's offset from the reference, by the last reading of that before it and the first after
// it.
spec fn offset_of(reading: Reading, current: Int, session: Session) -> Int? {
  :complete(voltages) = reading.voltages else return none
  voltage = try voltages.get(current)
  before = try session.references.get(reading.references_before - 1)
  after = try session.references.get(reading.references_before)
  voltage - reference_at(reading.time, current, before, after)
}

spec fn is_corrected(curve: Curve, reading: Reading, session: Session) -> Bool {
  curve.size == session.currents
    and every current, offset in curve { offset_of(reading, current, session) == Int(offset) }
}

spec fn are_close(a: Int?, b: Int?, limit: Int) -> Bool {
  a is some(x) and b is some(y) and -limit <= x - y <= limit
}

// Its own voltages, before any correction, aren't a live transistor's. A bridge's needn't be.
spec fn reads_flat(reading: Reading, session: Session) -> Bool {
  not session.is_bridge and reading.voltages is :complete(voltages) and not is_live(voltages)
}

// It's complete, the reference held steady around it, and it's neither flat nor so far off as to be
// dead.
spec fn is_sound(reading: Reading, session: Session, limits: Limits) -> Bool {
  opaque
  reading.voltages is :complete(_)
    and not reads_flat(reading, session)
    and session.references.get(reading.references_before - 1) is some(before)
    and session.references.get(reading.references_before) is some(after)
    and every current in 0..session.currents {
      are_close(before.voltages.get(current), after.voltages.get(current), limits.max_drift)
        and are_close(offset_of(reading, current, session), 0, limits.max_offset)
    }
}

// It's sound, and agrees with the part's last sound reading before it.
spec fn is_trusted(index: Int, session: Session, limits: Limits) -> Bool {
  opaque

  require 0 <= index < session.readings.size

  reading = session.readings[index]
  is_sound(reading, session, limits)
    and if previous(index, session, limits) is some(earlier) {
      every current in 0..session.currents {
        are_close(
          offset_of(reading, current, session),
          offset_of(earlier, current, session),
          limits.max_disagreement,
        )
      }
    }
}

spec fn previous(index: Int, session: Session, limits: Limits) -> Reading? {
  require 0 <= index < session.readings.size

  last_sound(session.readings[index].position.key, index, session, limits)
}

// A position's last sound reading among the first `count`.
spec fn last_sound(key: [u8], count: Int, session: Session, limits: Limits) -> Reading? {
  decreases max(count, 0)

  reading = try session.readings.get(count - 1)
  if reading.position.key == key and is_sound(reading, session, limits) { return reading }
  last_sound(key, count - 1, session, limits)
}

spec fn is_latest(readings: [Reading], index: Int) -> Bool {
  0 <= index < readings.size and every later in index + 1..readings.size {
    readings[later].position.key != readings[index].position.key
  }
}

spec fn Batch.accounts_for(self, index: Int, session: Session, limits: Limits) -> Bool {
  require 0 <= index < session.readings.size

  reading = session.readings[index]
  if is_trusted(index, session, limits) {
    any part, position in @positions {
      position == reading.position
        and @curves.get(part) is some(curve)
        and is_corrected(curve, reading, session)
    }
  } else {
    any held in @held_back { held.position == reading.position }
  }
}

spec fn Batch.is_from(self, session: Session, limits: Limits) -> Bool {
  (every position in @positions { is_judged(position, true, session, limits) })
    and every held in @held_back { is_judged(held.position, false, session, limits) }
}

spec fn is_judged(position: Position, trusted: Bool, session: Session, limits: Limits) -> Bool {
  any index, reading in session.readings {
    reading.position == position
      and is_latest(session.readings, index)
      and is_trusted(index, session, limits) == trusted
  }
}
