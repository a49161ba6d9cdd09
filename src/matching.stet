// Divides a batch into the sets that a build list asks for.
import ./build_list { Circuit, serving_order }
import ./draft { Draft }
import ./drift { Curve }
import ./filling
import ./groups { closest_groups }
import ./lineup { Lineup }
import ./neighbors { Neighbors }
import ./plan { MatchedSet, Plan }
import ./tightening

// `lineup` has to be of the same curves.
pub fn divide(curves: [Curve], circuits: [Circuit], lineup: Lineup) -> Plan {
  order = serving_order(circuits)
  var draft = Draft(lineup)
  var neighbors: Neighbors? = none
  for circuit in order {
    add_closest(edit draft, circuit, circuits[circuit], lineup)
    filling.fill(edit draft, circuit, circuits[circuit], lineup, edit neighbors)
  }

  _ = neighbors.take()

  // Any swap may free the parts for a set that's still missing.
  loop {
    for circuit in order { add_closest(edit draft, circuit, circuits[circuit], lineup) }
    if not tightening.improve(edit draft, circuits, lineup) { break }
  }

  sets = draft.sets.sorted_by(set => (set.circuit, set.group.spread)).map(set => MatchedSet {
    circuit: set.circuit,
    parts: set.group.parts(),
    spread: set.group.spread,
  })

  plan.certify(sets, circuits, curves) else panic("the search proposed sets that break a rule")
}

// Makes as many of a circuit's missing sets as the spare parts allow, closest first.
fn add_closest(edit draft: Draft, circuit: Size, wanted: Circuit, lineup: Lineup) {
  missing = wanted.sets - draft.sets_made(circuit)
  if missing == 0 { return }

  latest = draft.sets.last_where(set => set.kind == wanted.kind)?.group.spread else 0
  for group in closest_groups(
    lineup,
    wanted.kind,
    wanted.tolerance,
    missing,
    copy draft.spares,
    latest,
  ) {
    draft.add(circuit, wanted, group, lineup)
  }
}
