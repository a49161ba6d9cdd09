// Reads a measuring session: a row for each reading, in the order that they were taken.
//
//   time,position,10uA,100uA,1mA
//   09:00:00,REF,0.541203,0.600871,0.660962
//   09:00:25,A1,0.541877,0.601530,0.661644
import ./input { Header, Mistake }
import ./part_names { PartNames, reference_key, suggests_reference }
import ./position { Key, Position }
import ./timestamps { Timestamp, next_timestamp, read_timestamp }
import ./volts { Voltage, is_flat, is_live, read_voltage }

// It would take about 50 degrees to move a junction by this many microvolts.
const max_room_drift = 100_000

const typical_row_bytes = 64
const typical_cell_bytes = 8

// One reading of the reference part. `time` is in milliseconds.
pub data Reference { time: Int, voltages: List<Voltage> }

// One reading of a part. `first_voltage` is an index in the session's `voltages`, and is none if a
// cell was left empty.
pub data Reading { position: Position, time: Int, first_voltage: Size?, references_before: Size }

// What a part's row says, however it's written. There's a voltage for each cell that isn't empty.
data Measurement { key: Key, voltages: List<Voltage>, are_empty: List<Bool> }

// Each complete reading has a voltage for each current.
pub type Session {
  pub readonly is_bridge: Bool,
  pub readonly currents: Size,
  pub readonly references: List<Reference> = [],
  pub readonly readings: List<Reading> = [],
  pub readonly voltages: List<Voltage> = [],
  latest: Timestamp? = none,
  part_names: PartNames = PartNames(),
  latest_measurements: Set<Measurement> = Set(),  // of the readings at the latest time
}
  // The references are in order of time, and `references_before` is a reading's place among them.
  claim every later in 0..@references.size {
    every earlier in 0..later { @references[earlier].time <= @references[later].time }
  }
  claim every reading in @readings {
    reading.references_before <= @references.size and every at, reference in @references {
      if at < reading.references_before {
        reference.time <= reading.time
      } else {
        reading.time <= reference.time
      }
    }
  }
  claim every reference in @references { @latest is some(latest) and reference.time <= latest.ms }
  claim every reading in @readings { @latest is some(latest) and reading.time <= latest.ms }
  // Only what has been read at the latest time can make a row count as pasted.
  claim every measurement in @latest_measurements {
    any reading in @readings {
      @latest?.ms == reading.time and is_recorded(measurement, reading, @voltages)
    }
  }
  // The reference is never taken for a part, even under another name.
  claim every reading in @readings { reading.position.key != reference_key }
  claim every reading in @readings { not suggests_reference(reading.position) }
  // The reference stays near its first reading.
  claim every reference in @references {
    are_within(reference.voltages, @references[0].voltages, max_room_drift)
  }
  // So if any of its readings is live, no part is judged against a dead one.
  claim every a in @references {
    every b in @references { are_within(a.voltages, b.voltages, 2 * max_room_drift) }
  }
  // Only a bridge tester's reference is ever flat.
  claim @is_bridge or every reference in @references { is_live(reference.voltages) }

spec fn is_recorded(measurement: Measurement, reading: Reading, voltages: [Voltage]) -> Bool {
  measurement.key == reading.position.key
    and if reading.first_voltage is some(first) {
      not measurement.are_empty.has(true)
        and first <= voltages.size
        and measurement.voltages.is_prefix_of(voltages[first..])
    } else {
      measurement.are_empty.has(true)
    }
}

spec fn are_within(a: [Voltage], b: [Voltage], limit: Int) -> Bool {
  a.size == b.size and every current in 0..a.size { -limit <= a[current] - b[current] <= limit }
}

pub fn parse(text: Str, is_bridge: Bool = false) -> Session {
  claim if succeeds { result.is_bridge == is_bridge }

  var session = Session { is_bridge, currents: count_currents(input.read_header(text)) }
  session.readings.reserve(text.size / typical_row_bytes)
  session.voltages.reserve(text.size / typical_cell_bytes)

  input.each_row(text, (cells, line) => session.add_row(cells, line))
  if session.references.is_empty() {
    fail Mistake { line: 1, message: "no row has the position REF, so drift can't be corrected" }
  }

  session
}

fn count_currents(header: Header) -> Size {
  Header { names, line } = header
  if names.size < 3 or names[0].lower_ascii() != "time" or names[1].lower_ascii() != "position" {
    fail Mistake { line, message: "expected a header such as time,position,10uA,100uA,1mA" }
  }

  if names[2..].first_where(name => not is_current(name)) is some(name) {
    fail Mistake { line, message: "the column \"{name}\" isn't a test current such as 100uA" }
  }

  names.size - 2
}

fn is_current(name: Str) -> Bool {
  lower = name.lower_ascii()
  ["pa", "na", "ua", "µa", "μa", "ma", "a"].any(unit => {
    lower.strip_suffix(unit) is some(number) and number.trim().to_float() is not none
  })
}

fn Session.add_row(edit self, cells: [Str], line: Int) {
  require cells.size == 2 + @currents

  // A row adds at most one reference or reading, which has what its cells say, and changes no
  // other.
  claim if succeeds {
    (old @references).is_prefix_of(@references)
      and (old @readings).is_prefix_of(@readings)
      and (old @voltages).is_prefix_of(@voltages)
      and @references.size + @readings.size <= old @references.size + old @readings.size + 1
  }

  // It only adds nothing if it repeats a part's earlier reading.
  claim if succeeds
      and @references.size + @readings.size == old @references.size + old @readings.size {
    any reading in @readings {
      Position.read(cells[1])?.key == reading.position.key
        and read_timestamp(cells[0])?.ms == reading.time
        and if reading.first_voltage is some(first) {
          first + @currents <= @voltages.size
            and are_read_from(@voltages[first..][..@currents], cells[2..])
        } else {
          cells[2..].any(cell => cell.is_empty())
        }
    }
  }

  claim if succeeds and @references.get(old @references.size) is some(reference) {
    Position.read(cells[1]) is some(position)
      and position.key == reference_key
      and read_timestamp(cells[0])?.ms == reference.time
      and reference.voltages.size == @currents
      and every current, cell in cells[2..] { read_voltage(cell) == reference.voltages[current] }
  }

  claim if succeeds and @readings.get(old @readings.size) is some(reading) {
    Position.read(cells[1]) == reading.position
      and read_timestamp(cells[0])?.ms == reading.time
      and reading.references_before == @references.size
      and if reading.first_voltage is some(first) {
        first <= @voltages.size and are_read_from(@voltages[first..], cells[2..])
      } else {
        cells[2..].any(cell => cell.is_empty())
      }
  }

  timestamp = next_timestamp(cells[0], @latest, line)
  if timestamp != @latest { @latest_measurements.clear() }
  @latest = timestamp

  first = @voltages.size
  add_voltages(edit @voltages, cells[2..], line)
  is_complete = @voltages.size == first + @currents
  position = Position.read(cells[1])
    else fail Mistake { line, message: "\"{cells[1]}\" isn't a tray position such as A1 or T2-C07" }

  if position.key != reference_key {
    @part_names.add(position, line)

    // A pasted row would pass for another reading that agrees, and so release a doubtful part.
    measurement = Measurement {
      key: position.key,
      voltages: copy @voltages[first..],
      are_empty: cells[2..].map(cell => cell.is_empty()),
    }

    spec added = measurement
    if not @latest_measurements.put(measurement) { return @voltages.truncate(first) }

    first_voltage: Size? = if is_complete { first } else { none }
    @readings.push(Reading {
      position,
      time: timestamp.ms,
      first_voltage,
      references_before: @references.size,
    })

    prove is_recorded(added, @readings[@readings.size - 1], @voltages)
    prove every other in old @latest_measurements {
      every at, reading in old @readings {
        if is_recorded(other, reading, old @voltages) {
          is_recorded(other, @readings[at], @voltages)
        }
      }
    }
  } else if is_complete {
    voltages = @voltages.split_off(first)
    check_reference(voltages, @references.first()?.voltages else voltages, line)
    if not @is_bridge { check_not_flat(voltages, line) }
    @references.push(Reference { time: timestamp.ms, voltages })
  } else {
    fail Mistake { line, message: "the reference part needs a voltage at every current" }
  }
}

// With a lead off, the reference and every part read the same, so they would all seem to match.
// Nothing says which of two far-apart readings is the live one, so the session is refused.
fn check_reference(voltages: [Voltage], first: [Voltage], line: Int) {
  require voltages.size == first.size
  claim succeeds == are_within(voltages, first, max_room_drift)

  var moved = 0
  for current, voltage in voltages { moved = max(moved, (voltage - first[current]).abs()) }
  if moved > max_room_drift {
    fail Mistake {
      line,
      message: "the reference is {moved.with_commas()} uV from its first reading, which is more "
        + "than room drift (remove the rows that were taken with a bad connection)",
    }
  }
}

// A tester that's dead all session never strays from its first reading, but it does read flat.
fn check_not_flat(voltages: [Voltage], line: Int) {
  claim succeeds == is_live(voltages)

  if is_flat(voltages) {
    fail Mistake {
      line,
      message: "the reference reads flat, as it does when the tester is dead, so check the leads "
        + "(use --bridge for a bridge tester)",
    }
  }
}

// Passes over empty cells.
inline fn add_voltages(edit voltages: List<Voltage>, cells: [Str], line: Int) {
  claim (old voltages).is_prefix_of(voltages)
  claim if succeeds {
    if cells.any(cell => cell.is_empty()) {
      voltages.size < old voltages.size + cells.size
    } else {
      are_read_from(voltages[old voltages.size..], cells)
    }
  }

  for cell in cells {
    if cell.is_empty() { continue }
    voltage = read_voltage(cell) else fail Mistake {
      line,
      message: "\"{cell}\" isn't a number of volts from -100 to 100 (leave a failed reading empty)",
    }

    voltages.push(Voltage(voltage))
  }
}

spec fn are_read_from(voltages: [Voltage], cells: [Str]) -> Bool {
  voltages.size == cells.size and every at, cell in cells {
    read_voltage(cell) is some(voltage) and voltage == voltages[at]
  }
}
