// A measuring session: the readings of the reference and of the parts, in the order that they were
// taken.
import ./input { Mistake }
import ./part_names { reference_key, suggests_reference }
import ./position { Position }
import ./volts { Voltage, is_flat, is_live }

// It would take about 50 degrees to move a junction by this many microvolts.
const max_room_drift = 100_000

// One reading of the reference part. `time` is in milliseconds.
pub data Reference { time: Int, voltages: List<Voltage> }

// What was read at each test current. It's incomplete if any cell was left empty.
pub type Voltages = complete(List<Voltage>) | incomplete(List<Voltage?>)

pub spec fn Voltages.count(self) -> Int {
  match self {
    :complete(all) => all.size
    :incomplete(found) => found.size
  }
}

// One reading of a part.
pub data Reading { position: Position, time: Int, voltages: Voltages, references_before: Size }

pub type Session {
  pub readonly is_bridge: Bool,
  pub readonly currents: Size,
  pub readonly references: List<Reference> = [],
  pub readonly readings: List<Reading> = [],
}
  claim every reading in @readings { reading.voltages.count() == @currents }
  // The references are in order of time, and `references_before` is a reading's place among them.
  claim every later in 0..@references.size {
    every earlier in 0..later { @references[earlier].time <= @references[later].time }
  }
  claim every reading in @readings {
    reading.references_before <= @references.size and every at, reference in @references {
      if at < reading.references_before {
        reference.time <= reading.time
      } else {
        reading.time <= reference.time
      }
    }
  }
  // The reference is never taken for a part, even under another name.
  claim every reading in @readings { reading.position.key != reference_key }
  claim every reading in @readings { not suggests_reference(reading.position) }
  // The reference stays near its first reading.
  claim every reference in @references {
    are_within(reference.voltages, @references[0].voltages, max_room_drift)
  }
  // Only a bridge tester's reference is ever flat, so otherwise no part is judged against a flat
  // one.
  claim @is_bridge or every reference in @references { is_live(reference.voltages) }

spec fn are_within(a: [Voltage], b: [Voltage], limit: Int) -> Bool {
  a.size == b.size and every current in 0..a.size { -limit <= a[current] - b[current] <= limit }
}

pub spec fn Session.ends_by(self, time: Int) -> Bool {
  (every reference in @references { reference.time <= time })
    and every reading in @readings { reading.time <= time }
}

pub fn Session.new(currents: Size, is_bridge: Bool, likely_readings: Size) -> Session {
  var session = Session { is_bridge, currents }
  session.readings.reserve(likely_readings)
  session
}

pub fn Session.add_reading(edit self, take position: Position, time: Int, take voltages: Voltages) {
  proved require @ends_by(time), voltages.count() == @currents
  proved require position.key != reference_key, not suggests_reference(position)

  @readings.push(Reading { position, time, voltages, references_before: @references.size })
}

pub fn Session.add_reference(edit self, time: Int, take voltages: Voltages, line: Int) {
  proved require @ends_by(time)

  :complete(all) = take voltages
    else fail Mistake { line, message: "the reference part needs a voltage at every current" }

  check_reference(all, @references.first()?.voltages else all, line)
  if not @is_bridge { check_not_flat(all, line) }
  @references.push(Reference { time, voltages: all })
}

// With a lead off, the reference and every part read the same, so they would all seem to match.
// Nothing says which of two far-apart readings is the live one, so the session is refused.
fn check_reference(voltages: [Voltage], first: [Voltage], line: Int) {
  require voltages.size == first.size
  claim succeeds == are_within(voltages, first, max_room_drift)

  var moved = 0
  for current, voltage in voltages { moved = max(moved, (voltage - first[current]).abs()) }
  if moved > max_room_drift {
    fail Mistake {
      line,
      message: "the reference is {moved.with_commas()} uV from its first reading, which is more "
        + "than room drift (remove the rows that were taken with a bad connection)",
    }
  }
}

// A tester that's dead all session never strays from its first reading, but it does read flat.
fn check_not_flat(voltages: [Voltage], line: Int) {
  claim succeeds == is_live(voltages)

  if is_flat(voltages) {
    fail Mistake {
      line,
      message: "the reference reads flat, as it does when the tester is dead, so check the leads "
        + "(use --bridge for a bridge tester)",
    }
  }
}
