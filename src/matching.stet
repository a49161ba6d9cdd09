// Divides a batch into the sets that a build list asks for.
import ./build_list { Circuit, serving_order }
import ./draft { Draft }
import ./drift { Curve }
import ./filling
import ./neighbors { Neighbors }
import ./plan { Plan }
import ./tightening

// `neighbors` has to be of the same curves, and to reach as far as the loosest tolerance.
pub fn divide(curves: [Curve], circuits: [Circuit], neighbors: Neighbors) -> Plan {
  var draft = Draft(curves.size)
  for circuit in serving_order(circuits) {
    add_closest(edit draft, circuit, circuits, neighbors)
    filling.fill(edit draft, circuit, circuits, neighbors)
  }

  // Any swap may free the parts for a set that's still missing.
  loop {
    for circuit in serving_order(circuits) { add_closest(edit draft, circuit, circuits, neighbors) }
    if not tightening.improve(edit draft, circuits, neighbors) { break }
  }

  sets = draft.sets.sorted_by(set => (set.circuit, set.spread))
  plan.certify(sets, circuits, curves) else panic("the search proposed sets that break a rule")
}

// Makes as many of a circuit's missing sets as the spare parts allow, closest first.
fn add_closest(edit draft: Draft, circuit: Size, circuits: [Circuit], neighbors: Neighbors) {
  wanted = circuits[circuit]
  missing = wanted.sets - draft.sets_made(circuit)
  for group in neighbors.closest_groups(wanted.kind, wanted.tolerance, missing, draft.is_spare) {
    draft.add(circuit, group)
  }
}
