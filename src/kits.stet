// The finished kits for an order of instruments. As with a Plan, the search only proposes them:
// Kits can't be made without passing the check here.
import ./drift { Curve }
import ./orders { Order }
import ./plan { MatchedSet, Plan, keep_the_rules }

// The sets of one unit. A set's `circuit` is the index of a row in the order.
pub type Kit = List<MatchedSet>

// For each instrument, `units` has a kit for each unit that's made, and `missing` has its shortage
// in units. `plan` has the same sets, one kit after another.
pub type Kits {
  pub readonly units: List<List<Kit>>,
  pub readonly missing: List<Int>,
  pub readonly plan: Plan,
}

pub fn Kits.made(self) -> List<Size> { @units.map(kits => kits.size) }

// Deals each circuit's sets round the units like cards, so that the worst are spread out. `made`
// has each instrument's number of units.
pub fn deal(sets: [MatchedSet], made: [Size], order: Order) -> List<List<Kit>> {
  claim result.size == made.size and every index, count in made { result[index].size == count }

  var units = made.map(count => List.filled(count, Kit()))
  var dealt = List.filled(order.rows.size, 0)

  // Parts are numbered in tray order.
  for set in sets.sorted_by(set => (set.circuit, set.spread, set.parts.sorted())) {
    edit kits = units[order.rows[set.circuit].instrument]
    kits[dealt[set.circuit] % kits.size].push(set)
    dealt[set.circuit] += 1
  }

  units
}

// Returns none if the kits break a rule.
pub fn certify(units: [List<Kit>], order: Order, curves: [Curve]) -> Kits? {
  claim if result is some(kits) { kits.units == units and kits.fulfill(order, curves) }

  if not are_whole(units, order) { return none }
  missing = List.filled_by(units.size, index => order.instruments[index].units - units[index].size)
  if missing.any(count => count < 0) { return none }

  checked = try plan.certify(units.flatten().flatten(), order.circuits(), curves)
  Kits { units, missing, plan: checked }
}

pub spec fn Kits.fulfill(self, order: Order, curves: [Curve]) -> Bool {
  keep_the_rules(@plan.sets, order.circuits(), curves)
    and @plan.states_shortages(order.circuits())
    and @pick_only_whole_units(order)
    and @state_shortages(order)
}

// Every set is in a unit, which has exactly the sets that its instrument needs.
spec fn Kits.pick_only_whole_units(self, order: Order) -> Bool {
  @plan.sets == @units.flatten().flatten() and every instrument, kits in @units {
    every kit in kits { is_one_unit(kit, instrument, order) }
  }
}

// The units made and missing add up to the order, and nothing extra is made.
spec fn Kits.state_shortages(self, order: Order) -> Bool {
  @units.size == order.instruments.size
    and @missing.size == order.instruments.size
    and every index, instrument in order.instruments {
      @missing[index] >= 0 and @units[index].size + @missing[index] == instrument.units
    }
}

spec fn is_one_unit(kit: [MatchedSet], instrument: Int, order: Order) -> Bool {
  every index, row in order.rows {
    kit.count(set => set.circuit == index)
      == if row.instrument == instrument { row.circuit.sets } else { 0 }
  }
}

fn are_whole(units: [List<Kit>], order: Order) -> Bool {
  claim result
    == (units.size == order.instruments.size and every instrument, kits in units {
      every kit in kits { is_one_unit(kit, instrument, order) }
    })

  for instrument, kits in units {
    if not kits.all(kit => is_whole(kit, instrument, order)) { return false }
  }

  units.size == order.instruments.size
}

fn is_whole(kit: [MatchedSet], instrument: Size, order: Order) -> Bool {
  claim result == is_one_unit(kit, instrument, order)

  for index, row in order.rows {
    needed = if row.instrument == instrument { row.circuit.sets } else { 0 }
    if kit.count(set => set.circuit == index) != needed { return false }
  }

  true
}
