// A circuit that needs matched parts, as a row of either form of build list describes it.
import ./input { Mistake }
import ./volts { max_reading }

pub table Kind | parts: Size {
  pair         | 2
  quartet      | 4
}

// In microvolts.
pub type Tolerance = Int where 0 <= it <= max_reading

// `sets` is how many are wanted.
pub data Circuit { name: Text, kind: Kind, sets: Size, tolerance: Tolerance }

// Returns the tightest and the loosest tolerance among the circuits that want any sets.
pub fn tolerance_range(circuits: [Circuit]) -> (Tolerance, Tolerance) {
  require circuits.any(circuit => circuit.sets > 0)
  claim is_tightest(result.0, circuits)

  wanted = circuits.filter(circuit => circuit.sets > 0)
  tolerances = wanted.map(circuit => circuit.tolerance).sorted()
  (tolerances[0], tolerances[tolerances.size - 1])
}

pub spec fn is_tightest(tolerance: Int, circuits: [Circuit]) -> Bool {
  (any circuit in circuits { circuit.sets > 0 and circuit.tolerance == tolerance })
    and every circuit in circuits { circuit.sets == 0 or circuit.tolerance >= tolerance }
}

pub fn parts_needed(circuits: [Circuit]) -> Int {
  circuits.sum(circuit => circuit.sets * circuit.kind.parts)
}

// Returns the circuits' indexes. The sets that are hardest to find get the first choice of parts.
pub fn serving_order(circuits: [Circuit]) -> List<Size> {
  indexes = List.filled_by(circuits.size, index => Size(index))
  indexes.sorted_by(index => (circuits[index].tolerance, -circuits[index].kind.parts))
}

pub fn read_circuit(cells: [Str], line: Int) -> Circuit {
  [name, kind, sets, tolerance] = cells else panic("a row has as many cells as the header")
  if name.is_empty() { fail Mistake { line, message: "the circuit has no name" } }

  Circuit {
    name,
    kind: Kind.from_name(kind.lower_ascii())
      else fail Mistake { line, message: "\"{kind}\" isn't pair or quartet" },
    sets: read_sets(sets) else fail Mistake { line, message: "\"{sets}\" isn't a number of sets" },
    tolerance: read_tolerance(tolerance) else fail Mistake {
      line,
      message: "\"{tolerance}\" isn't a whole number of microvolts from 0 to {max_reading}",
    },
  }
}

fn read_sets(cell: Str) -> Size? { Size.of(try cell.to_int()) }
fn read_tolerance(cell: Str) -> Tolerance? { Tolerance.of(try cell.to_int()) }

// The names that a list, or one of its instruments, has used so far.
pub type CircuitNames { in_lower_case: Set<Text> }

pub fn CircuitNames.new() -> CircuitNames { CircuitNames { in_lower_case: Set() } }

// A repeat is refused, as the name is all that tells one circuit's sets from another's on the
// sheet. `owner` is what the message calls the list or the instrument.
pub fn CircuitNames.add(edit self, name: Str, owner: Str, line: Int) {
  if not @in_lower_case.put(name.lower_ascii()) {
    fail Mistake { line, message: "{owner} already has a circuit named \"{name}\"" }
  }
}
