// Reads a session's file, which has a row for each reading.
//
//   time,position,10uA,100uA,1mA
//   09:00:00,REF,0.541203,0.600871,0.660962
//   09:00:25,A1,0.541877,0.601530,0.661644
import ./input { Header, Mistake }
import ./part_names { PartNames, reference_key }
import ./position { Key, Position }
import ./session { Session, Voltages }
import ./timestamps { Timestamp, next_timestamp, read_timestamp }
import ./volts { Voltage, read_voltage }

const typical_row_bytes = 64

pub fn parse(text: Str, is_bridge: Bool = false) -> Session {
  claim if succeeds { result.is_bridge == is_bridge }

  currents = count_currents(input.read_header(text))
  likely_rows = text.size / typical_row_bytes
  var reader = Reader {
    session: Session(currents, is_bridge, likely_rows),
    part_names: PartNames(likely_rows),
  }

  input.each_row(text, (cells, line) => reader.add_row(cells, line))
  if reader.session.references.is_empty() {
    fail Mistake { line: 1, message: "no row has the position REF, so drift can't be corrected" }
  }

  reader.session
}

fn count_currents(header: Header) -> Size {
  Header { names, line } = header
  if names.size < 3 or names[0].lower_ascii() != "time" or names[1].lower_ascii() != "position" {
    fail Mistake { line, message: "expected a header such as time,position,10uA,100uA,1mA" }
  }

  if names[2..].first_where(name => not is_current(name)) is some(name) {
    fail Mistake { line, message: "the column \"{name}\" isn't a test current such as 100uA" }
  }

  names.size - 2
}

fn is_current(name: Str) -> Bool {
  lower = name.lower_ascii()
  ["pa", "na", "ua", "µa", "μa", "ma", "a"].any(unit => {
    lower.strip_suffix(unit) is some(number) and number.trim().to_float() is not none
  })
}

// `latest` is the last row's time, and `seen` has each part that was read then, with its voltages.
type Reader {
  session: Session,
  part_names: PartNames,
  latest: Timestamp? = none,
  seen: Set<(Key, Voltages)> = Set(),
}
  claim if @latest is some(latest) {
    @session.ends_by(latest.ms)
  } else {
    @session.references.is_empty() and @session.readings.is_empty()
  }
  // Only what has been read at the latest time can make a row count as pasted.
  claim every (key, voltages) in @seen {
    any reading in @session.readings {
      @latest?.ms == reading.time and reading.position.key == key and reading.voltages == voltages
    }
  }

fn Reader.add_row(edit self, cells: [Str], line: Int) {
  require cells.size == 2 + @session.currents

  // A row adds at most one reference or reading, which has what its cells say, and changes no
  // other.
  claim if succeeds {
    (old @session.references).is_prefix_of(@session.references)
      and (old @session.readings).is_prefix_of(@session.readings)
      and rows_in(@session) <= rows_in(old @session) + 1
      and @session.currents == cells.size - 2
  }

  claim if succeeds and @session.references.get(old @session.references.size) is some(reference) {
    Position.read(cells[1])?.key == reference_key
      and read_timestamp(cells[0])?.ms == reference.time
      and are_all_read_from(reference.voltages, cells[2..])
  }

  claim if succeeds and @session.readings.get(old @session.readings.size) is some(reading) {
    Position.read(cells[1]) == reading.position
      and read_timestamp(cells[0])?.ms == reading.time
      and are_read_from(reading.voltages, cells[2..])
      and reading.references_before == @session.references.size
  }

  // It only adds nothing if it repeats a part's earlier reading.
  claim if succeeds and rows_in(@session) == rows_in(old @session) {
    any reading in @session.readings {
      Position.read(cells[1])?.key == reading.position.key
        and read_timestamp(cells[0])?.ms == reading.time
        and are_read_from(reading.voltages, cells[2..])
    }
  }

  timestamp = next_timestamp(cells[0], @latest, line)
  voltages = read_voltages(cells[2..], line)
  position = Position.read(cells[1])
    else fail Mistake { line, message: "\"{cells[1]}\" isn't a tray position such as A1 or T2-C07" }

  if timestamp != @latest { @seen.clear() }
  @latest = timestamp
  if position.key == reference_key { return @session.add_reference(timestamp.ms, voltages, line) }

  @part_names.add(position, line)

  // A pasted row would pass for another reading that agrees, and so release a doubtful part.
  if @seen.put((position.key, voltages)) { @session.add_reading(position, timestamp.ms, voltages) }
}

spec fn rows_in(session: Session) -> Int { session.references.size + session.readings.size }

fn read_voltages(cells: [Str], line: Int) -> Voltages {
  claim if succeeds { are_read_from(result, cells) }

  if not cells.any(cell => cell.is_empty()) { return :complete(read_all(cells, line)) }
  :incomplete(cells.map(cell => if cell.is_empty() { none } else { some(voltage_in(cell, line)) }))
}

fn read_all(cells: [Str], line: Int) -> List<Voltage> {
  claim if succeeds { are_all_read_from(result, cells) }

  cells.map(cell => voltage_in(cell, line))
}

inline fn voltage_in(cell: Str, line: Int) -> Voltage {
  voltage = read_voltage(cell) else fail Mistake {
    line,
    message: "\"{cell}\" isn't a number of volts from -100 to 100 (leave a failed reading empty)",
  }

  Voltage(voltage)
}

spec fn are_read_from(voltages: Voltages, cells: [Str]) -> Bool {
  match voltages {
    :complete(all) => are_all_read_from(all, cells)
    :incomplete(found) => found.size == cells.size
      and cells.any(cell => cell.is_empty())
      and every at, cell in cells {
        if found[at] is some(voltage) { read_voltage(cell) == voltage } else { cell.is_empty() }
      }
  }
}

spec fn are_all_read_from(voltages: [Voltage], cells: [Str]) -> Bool {
  voltages.size == cells.size and every at, cell in cells {
    read_voltage(cell) is some(voltage) and voltage == voltages[at]
  }
}
