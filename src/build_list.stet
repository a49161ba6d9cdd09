// Reads the build list. orders.stet has the form that orders whole instruments, and the other form
// is a circuit list, with a row for each circuit that needs matched parts.
//
//   circuit,kind,sets,tolerance_uv
//   VCO exponential converter,pair,40,50
import ./circuit { Circuit, CircuitNames, read_circuit }
import ./input { Mistake }
import ./orders { Order }

pub type BuildList = by_circuit(List<Circuit>) | by_instrument(Order)

// Returns all that's ordered, as a circuit list.
pub fn BuildList.circuits(self) -> List<Circuit> {
  match self {
    :by_circuit(circuits) => circuits
    :by_instrument(order) => order.circuits()
  }
}

// One column tells the forms apart, so a mistyped header is shown the form that was meant.
pub fn parse(text: Str) -> BuildList {
  columns = input.read_header(text)
  if columns.has("instrument") or columns.has("units") {
    :by_instrument(orders.parse(text))
  } else {
    :by_circuit(parse_circuits(text))
  }
}

const header = "circuit,kind,sets,tolerance_uv"

fn parse_circuits(text: Str) -> List<Circuit> {
  input.read_header(text).check_is(header)

  var circuits = List<Circuit>(), names = CircuitNames()
  input.each_row(text, (cells, line) => {
    circuit = read_circuit(cells, line)
    names.add(circuit.name, "the list", line)
    circuits.push(circuit)
  })

  if circuits.all(circuit => circuit.sets == 0) {
    fail Mistake { line: 1, message: "the build list asks for no sets" }
  }

  circuits
}
