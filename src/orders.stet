// Reads the second form of build list, which orders whole instruments.
//
//   instrument,units,circuit,kind,sets,tolerance_uv
//   Voice,40,VCO,pair,3,50
import ./circuit { Circuit, CircuitNames, read_circuit, serving_order }
import ./input { Mistake }

const max_units = 1_000_000
const max_sets_per_unit = 1000

// `units` is how many are ordered.
pub data Instrument { name: Text, units: Size }

// `instrument` is an index in the order, and the circuit's `sets` is how many one unit needs.
pub data Row { instrument: Size, circuit: Circuit }

// The instruments are in the order of their first rows, which is the order that they're served in.
pub data Order { instruments: List<Instrument> = [], rows: List<Row> = [] }

// Returns the circuit list for so many units of each instrument. It has a circuit for every row,
// even one that wants no sets, so a circuit has the same index in all such lists.
pub fn Order.circuits_for(self, units: [Size]) -> List<Circuit> {
  @rows.map(row => Circuit { ..row.circuit, sets: row.circuit.sets * units[row.instrument] })
}

pub fn Order.units(self) -> List<Size> { @instruments.map(instrument => instrument.units) }

// Returns the circuit list for all that's ordered.
pub fn Order.circuits(self) -> List<Circuit> { @circuits_for(@units()) }

pub fn Order.one_unit_of(self, instrument: Size) -> List<Circuit> {
  @circuits_for(List.filled_by(@instruments.size, index => Size(Int(index == instrument))))
}

// Returns the rows' indexes, by instrument and then as a circuit list would serve them.
pub fn Order.serving_order(self) -> List<Size> {
  serving_order(@circuits()).sorted_by(row => @rows[row].instrument)
}

const header = "instrument,units,circuit,kind,sets,tolerance_uv"

pub fn parse(text: Str) -> Order {
  input.read_header(text).check_is(header)

  var reader = Reader {}
  input.each_row(text, (cells, line) => reader.add_row(cells, line))
  if reader.order.instruments.all(instrument => instrument.units == 0) {
    fail Mistake { line: 1, message: "the build list orders no units" }
  }

  reader.order
}

// `indexes` finds an instrument by its name in lower case, and `circuit_names` goes by that index.
data Reader {
  order: Order = Order {},
  indexes: Map<Text, Size> = Map(),
  circuit_names: List<CircuitNames> = [],
}

fn Reader.add_row(edit self, cells: [Str], line: Int) {
  [name, units, _, _, sets, _] = cells else panic("a row has as many cells as the header")
  instrument = @index_of(read_instrument(name, units, line), line)
  circuit = read_circuit(cells[2..], line)
  if not 1 <= circuit.sets <= max_sets_per_unit {
    fail Mistake {
      line,
      message: "\"{sets}\" isn't a number of sets from 1 to {max_sets_per_unit}",
    }
  }

  @circuit_names[instrument].add(circuit.name, "\"{name}\"", line)
  @order.rows.push(Row { instrument, circuit })
}

// Adds the instrument if this is its first row.
fn Reader.index_of(edit self, instrument: Instrument, line: Int) -> Size {
  index = @indexes.get_or_insert(instrument.name.lower_ascii(), @order.instruments.size)
  if index == @order.instruments.size {
    @order.instruments.push(instrument)
    @circuit_names.push(CircuitNames())
  }

  first = @order.instruments[index]
  if instrument.units != first.units {
    fail Mistake {
      line,
      message: "\"{instrument.name}\" has {instrument.units.with_noun("unit")} here, "
        + "but {first.units.with_commas()} in its first row",
    }
  }

  index
}

fn read_instrument(name: Str, units: Str, line: Int) -> Instrument {
  if name.is_empty() { fail Mistake { line, message: "the instrument has no name" } }
  if units.to_int() is some(count) and 0 <= count <= max_units {
    return Instrument { name, units: count }
  }

  fail Mistake { line, message: "\"{units}\" isn't a number of units from 0 to {max_units}" }
}
