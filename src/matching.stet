// Divides a batch into the sets that a build list asks for.
import ./build_list { Circuit, serving_order }
import ./drift { Curve }
import ./filling
import ./lineup { Lineup }
import ./plan { MatchedSet, Plan, keep_the_rules }
import ./tightening

// `lineup` has to be of the same curves.
pub fn divide(curves: [Curve], circuits: [Circuit], lineup: Lineup) -> Plan {
  claim keep_the_rules(result.sets, circuits, curves) and result.states_shortages(circuits)

  var draft = filling.serve(circuits, lineup)

  // Any swap may free the parts for a set that's still missing.
  var moved = lineup.all_parts()
  loop {
    made = draft.sets.size
    for circuit in serving_order(circuits) {
      filling.add_closest(edit draft, circuit, circuits[circuit], lineup)
    }

    if draft.sets.size > made { moved = lineup.all_parts() }
    if not tightening.improve(edit draft, edit moved, circuits, lineup) { break }
  }

  var sets = draft.sets.map(set => MatchedSet {
    circuit: set.circuit,
    parts: set.group.parts(),
    spread: set.group.spread,
  })

  sets.sort_by_int(set => set.spread)
  sets.sort_by_int(set => set.circuit)
  plan.certify(sets, circuits, curves) else panic("the search proposed sets that break a rule")
}
