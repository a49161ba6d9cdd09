// Divides a batch into the sets that a build list asks for.
import ./circuit { Circuit, parts_needed, serving_order }
import ./draft { Draft }
import ./drift { Curve }
import ./filling
import ./groups { Group }
import ./lineup { Lineup }
import ./plan { MatchedSet, Plan, certify, keep_the_rules }
import ./shortage { misses_a_set, serves_tightest_first }
import ./tightening

pub fn divide(curves: [Curve], circuits: [Circuit], lineup: Lineup) -> Plan {
  proved require lineup.differences.curves == curves
  claim keep_the_rules(result.sets, circuits, curves) and result.states_shortages(circuits)
  claim serves_tightest_first(result, circuits, curves)

  var draft = filling.serve(circuits, lineup)

  // Each round gains a set for some circuit at no cost to an earlier one, so the rounds run out.
  loop {
    tighten(edit draft, circuits, lineup)
    draft = filling.serve_again(draft, circuits, lineup) else break
  }

  sets = sets_in(draft)
  plan = certify(sets, circuits, curves) else panic("the search proposed sets that break a rule")
  if misses_a_set(plan, circuits, lineup) {
    panic("the search left a wanted set among the spare parts, or a later circuit's")
  }

  plan
}

// Returns sets that fill a list, or none. It starts from those of a shorter list, so it's much
// faster than `divide` when parts are scarce, but it doesn't make the sets close.
pub fn extended(
  sets: [MatchedSet],
  circuits: [Circuit],
  lineup: Lineup,
  patience: Int,
) -> List<MatchedSet>? {
  if parts_needed(circuits) > lineup.parts.size { return none }

  draft = filling.serve_more(draft_of(sets, circuits, lineup), circuits, lineup, patience)
  if draft.sets.size < circuits.sum(circuit => circuit.sets) { none } else { sets_in(draft) }
}

// Returns the sets that fill a list, after swaps have made them closer.
pub fn tightened(sets: [MatchedSet], circuits: [Circuit], lineup: Lineup) -> List<MatchedSet> {
  var draft = draft_of(sets, circuits, lineup)
  tighten(edit draft, circuits, lineup)
  sets_in(draft)
}

// Returns them by circuit, and then closest first.
fn sets_in(draft: Draft) -> List<MatchedSet> {
  var sets = draft.sets.map(set => MatchedSet {
    circuit: set.circuit,
    parts: set.group.parts(),
    spread: set.group.spread,
  })

  sets.sort_by_int(set => set.spread)
  sets.sort_by_int(set => set.circuit)
  sets
}

fn draft_of(sets: [MatchedSet], circuits: [Circuit], lineup: Lineup) -> Draft {
  var draft = Draft(lineup)
  for set in sets {
    draft.add(set.circuit, circuits[set.circuit], Group.of(set.parts, set.spread), lineup)
  }

  draft
}

fn tighten(edit draft: Draft, circuits: [Circuit], lineup: Lineup) {
  // Any swap may free the parts for a set that's still missing.
  var moved = lineup.all_parts()
  loop {
    made = draft.sets.size
    for circuit in serving_order(circuits) {
      filling.add_closest(edit draft, circuit, circuits[circuit], lineup)
    }

    if draft.sets.size > made { moved = lineup.all_parts() }
    if not tightening.improve(edit draft, edit moved, circuits, lineup) { break }
  }
}
