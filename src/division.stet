// Divides a batch for either form of build list, so that what follows needn't tell them apart.
import ./allotment { Allotment }
import ./build_list { BuildList }
import ./circuit { Circuit, serving_order }
import ./drift { Curve }
import ./lineup { Lineup }
import ./matching
import ./orders { Order }
import ./plan { Plan, keep_the_rules }
import ./shortage { serves_tightest_first }

// What was wanted, and what was made of it.
pub type Division = by_circuit(List<Circuit>, Plan) | by_instrument(Order, Allotment)

pub fn divide(curves: [Curve], take wanted: BuildList, lineup: Lineup) -> Division {
  proved require lineup.differences.curves == curves
  claim result.is_valid_for(curves)

  match wanted {
    :by_circuit(circuits) => :by_circuit(circuits, matching.divide(curves, circuits, lineup))
    :by_instrument(order) => :by_instrument(order, allotment.divide(curves, order, lineup))
  }
}

pub spec fn Division.is_valid_for(self, curves: [Curve]) -> Bool {
  match self {
    :by_circuit(circuits, plan) => keep_the_rules(plan.sets, circuits, curves)
      and plan.states_shortages(circuits)
      and serves_tightest_first(plan, circuits, curves)
    :by_instrument(order, allotted) => allotted.kits.fulfill(order, curves)
  }
}

pub fn Division.plan(self) -> read Plan {
  match self {
    :by_circuit(_, plan) => plan
    :by_instrument(_, allotted) => allotted.kits.plan
  }
}

// Returns the circuits that the plan's sets refer to, with all the sets that each one wanted.
pub fn Division.circuits(self) -> List<Circuit> {
  match self {
    :by_circuit(circuits, _) => circuits
    :by_instrument(order, _) => order.circuits()
  }
}

// Returns those circuits' indexes, in the order that they get to choose parts.
pub fn Division.serving_order(self) -> List<Size> {
  match self {
    :by_circuit(circuits, _) => serving_order(circuits)
    :by_instrument(order, _) => order.serving_order()
  }
}

pub fn Division.is_short(self) -> Bool {
  match self {
    :by_circuit(_, plan) => plan.missing.any(sets => sets > 0)
    :by_instrument(_, allotted) => allotted.kits.missing.any(units => units > 0)
  }
}
