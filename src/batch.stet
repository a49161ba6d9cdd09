// Turns a session's readings into a batch, with one entry for each tray position: either a curve
// that can be trusted, or the reason that the part has to be measured again.
part batch_rules, proofs/batch

import ./drift { Curve, reference_at }
import ./position { Position }
import ./session { Reading, Session }
import ./volts { is_flat, is_live }

// Each is in microvolts, and a reading that's exactly at a limit is still trusted.
pub data Limits {
  max_drift: Size,         // between the reference readings on either side of a part
  max_offset: Size,        // between a part and the reference
  max_disagreement: Size,  // between two readings of one part
}

// Why a part is kept out of every set. The numbers are in microvolts.
pub type Doubt =
  | missing_voltage
  | no_reference_before
  | no_reference_after
  | reference_moved(Int)
  | far_from_reference(Int)
  | flat
  | readings_disagree(Int)

pub data HeldBack { position: Position, doubt: Doubt }

// `positions` and `curves` go together, and a part's number is its index in them. Every list is in
// tray order.
pub type Batch {
  pub readonly positions: List<Position> = [],
  pub readonly curves: List<Curve> = [],
  pub readonly held_back: List<HeldBack> = [],
}
  claim @curves.size == @positions.size
  // No two parts share a tray position, and none is both trusted and held back.
  claim every j in 0..@positions.size {
    every i in 0..j { @positions[i].key < @positions[j].key }
  }
  claim every j in 0..@held_back.size {
    every i in 0..j { @held_back[i].position.key < @held_back[j].position.key }
  }
  claim every position in @positions {
    every held in @held_back { position.key != held.position.key }
  }

// A position's latest reading decides what becomes of it.
pub fn screen(take session: Session, limits: Limits) -> Batch {
  // Each part's latest reading is either trusted and corrected, or held back.
  claim every index in 0..session.readings.size {
    if is_latest(session.readings, index) { result.accounts_for(index, session, limits) }
  }

  // Nothing else gets into the batch.
  claim result.is_from(session, limits)

  // A part that may be shorted or open is held back, whatever the limits are.
  claim every index, reading in session.readings {
    if is_latest(session.readings, index) and reads_flat(reading, session) {
      any held in result.held_back { held.position == reading.position }
    }
  }

  readings = session.readings
  order = tray_order(readings)

  var batch = Batch {}
  batch.positions.reserve(readings.size)
  batch.curves.reserve(readings.size)

  var earlier: Curve? = none
  proof if order.first() is some(first) {
    others_are_skipped(readings[first].position.key, 0, first, session, limits)
  }

  for at, index in order {
    invariant batch.is_from(session, limits)
    invariant every done in 0..at {
      if is_latest(readings, order[done]) { batch.accounts_for(order[done], session, limits) }
    }

    invariant if at < order.size { batch.ends_before(readings[order[at]].position.key) }

    // `earlier` is the curve that this reading has to agree with.
    invariant if at < order.size {
      is_curve_of(earlier, previous(order[at], session, limits), session)
    }

    reading = readings[index]
    proof if at + 1 < order.size { next_in_order(order, at, session, limits) }
    if order.get(at + 1) is some(next) and readings[next].position.key == reading.position.key {
      earlier = sound_curve(reading, session, limits) catch _ { continue }
      continue
    }

    curve = confirmed_curve(index, earlier.take(), session, limits) catch doubt {
      batch.held_back.push(HeldBack { position: reading.position, doubt })
      continue
    }

    batch.positions.push(reading.position)
    batch.curves.push(curve)
  }

  batch
}

// Returns the readings' indexes. Those of one position stay in the order that they were taken.
fn tray_order(readings: [Reading]) -> List<Size> {
  claim is_tray_order(result, readings)

  var order = List.filled_by(readings.size, index => Size(index))
  order.sort_with((a, b) => readings[a].position.key.less(readings[b].position.key))
  order
}

// Two sound readings that disagree mean an unstable part or a mistyped position, and nothing says
// which of them is right. A third settles it if it agrees with the second.
fn confirmed_curve(index: Size, earlier: Curve?, session: Session, limits: Limits) -> Curve {
  require index < session.readings.size
  proved require is_curve_of(earlier, previous(index, session, limits), session)
  claim succeeds == is_trusted(index, session, limits)
  claim if succeeds { is_corrected(result, session.readings[index], session) }

  latest = sound_curve(session.readings[index], session, limits)
  if earlier is some(curve) {
    disagreement = largest(latest.size, current => Int(latest[current]) - curve[current])
    prove every current in 0..session.currents {
      are_close(Int(latest[current]), Int(curve[current]), disagreement)
    }

    if disagreement > limits.max_disagreement { fail Doubt.readings_disagree(disagreement) }
  }

  latest
}

fn sound_curve(reading: Reading, session: Session, limits: Limits) -> Curve {
  proved require reading.voltages.count() == session.currents
  claim succeeds == is_sound(reading, session, limits)
  claim if succeeds { is_corrected(result, reading, session) }

  :complete(voltages) = reading.voltages else fail Doubt.missing_voltage
  before = session.references.get(reading.references_before - 1) else fail Doubt.no_reference_before
  after = session.references.get(reading.references_before) else fail Doubt.no_reference_after

  moved = largest(voltages.size, current => after.voltages[current] - before.voltages[current])
  prove every current in 0..session.currents {
    are_close(before.voltages.get(current), after.voltages.get(current), moved)
  }

  if moved > limits.max_drift { fail Doubt.reference_moved(moved) }

  // Two shorted parts, or two empty sockets, would otherwise be the best pair in the batch.
  curve = drift.correct(voltages, reading.time, before, after)
  offset = largest(curve.size, current => curve[current])
  prove every current in 0..session.currents {
    are_close(offset_of(reading, current, session), 0, offset)
  }

  if offset > limits.max_offset { fail Doubt.far_from_reference(offset) }

  // That limit can't keep them out where live parts are as far off, as JFETs are.
  if not session.is_bridge and is_flat(voltages) { fail Doubt.flat }

  curve
}

// Returns the largest magnitude that `at` has over the test currents.
inline fn largest(currents: Size, at: fn(Int) -> Int) -> Int {
  var most = 0
  for current in 0..currents { most = max(most, at(current).abs()) }
  most
}
