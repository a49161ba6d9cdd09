// Turns a session's readings into a batch, with one entry for each tray position: either a curve
// that can be trusted, or the reason that the part has to be measured again.
import ./drift { Curve }
import ./position { Position }
import ./session { Reading, Session }

// Each is in microvolts, and a reading that's exactly at a limit is still trusted.
pub data Limits {
  max_drift: Int,         // between the reference readings on either side of a part
  max_offset: Int,        // between a part and the reference
  max_disagreement: Int,  // between two readings of one part
}

// Why a part is kept out of every set. The numbers are in microvolts.
pub type Doubt =
  | missing_voltage
  | no_reference_before
  | no_reference_after
  | reference_moved(Int)
  | far_from_reference(Int)
  | readings_disagree(Int)

pub data HeldBack { position: Position, doubt: Doubt }

// `positions` and `curves` go together, and a part's number is its index in them. Every list is in
// tray order.
pub data Batch {
  positions: List<Position> = [],
  curves: List<Curve> = [],
  held_back: List<HeldBack> = [],
}

// A position's latest reading decides what becomes of it.
pub fn screen(take session: Session, limits: Limits) -> Batch {
  readings = session.readings
  order = tray_order(readings)

  var batch = Batch {}
  batch.positions.reserve(readings.size)
  batch.curves.reserve(readings.size)

  var earlier: Curve? = none
  for at, index in order {
    reading = readings[index]
    if order.get(at + 1) is some(next) and readings[next].position.key == reading.position.key {
      earlier = sound_curve(reading, session, limits) catch _ { continue }
      continue
    }

    curve = confirmed_curve(reading, earlier.take(), session, limits) catch doubt {
      batch.held_back.push(HeldBack { position: reading.position, doubt })
      continue
    }

    batch.positions.push(reading.position)
    batch.curves.push(curve)
  }

  batch
}

// Returns the readings' indexes. Those of one position stay in the order that they were taken.
fn tray_order(readings: [Reading]) -> List<Size> {
  var order = List.filled_by(readings.size, index => Size(index))
  order.sort_with((a, b) => readings[a].position.key.less(readings[b].position.key))
  order
}

// Two sound readings that disagree mean an unstable part or a mistyped position, and nothing says
// which of them is right. A third settles it if it agrees with the second.
fn confirmed_curve(reading: Reading, earlier: Curve?, session: Session, limits: Limits) -> Curve {
  latest = sound_curve(reading, session, limits)
  if earlier is some(curve) {
    disagreement = largest(latest.size, current => Int(latest[current]) - curve[current])
    if disagreement > limits.max_disagreement { fail Doubt.readings_disagree(disagreement) }
  }

  latest
}

fn sound_curve(reading: Reading, session: Session, limits: Limits) -> Curve {
  first = reading.first_voltage else fail Doubt.missing_voltage
  voltages = session.voltages[first..][..session.currents]
  before = session.references.get(reading.references_before - 1) else fail Doubt.no_reference_before
  after = session.references.get(reading.references_before) else fail Doubt.no_reference_after

  moved = largest(voltages.size, current => after.voltages[current] - before.voltages[current])
  if moved > limits.max_drift { fail Doubt.reference_moved(moved) }

  // Two shorted parts, or two empty sockets, would otherwise be the best pair in the batch.
  curve = drift.correct(voltages, reading.time, before, after)
  offset = largest(curve.size, current => curve[current])
  if offset > limits.max_offset { fail Doubt.far_from_reference(offset) }

  curve
}

// Returns the largest magnitude that `at` has over the test currents.
fn largest(currents: Size, at: fn(Int) -> Int) -> Int {
  var most = 0
  for current in 0..currents { most = max(most, at(current).abs()) }
  most
}
