// Makes up a shortage by swapping.
//
// Taking the closest sets first strands parts: of four in a row, it pairs the middle two. So this
// makes random swaps that keep every set within its tolerance, which moves the spare parts around
// until enough of them meet to form another set. No set is ever given up.
import ./build_list { Circuit }
import ./draft { Draft }
import ./lineup { Lineup }
import ./neighbors { Neighbors }
import ./prospects
import ./walk { Walk }

// Adds as many of a circuit's missing sets as it can. Swaps that lead to none are undone.
// `latest` keeps the lists of neighbors for the next circuit, which may have the same tolerance.
pub fn fill(
  edit draft: Draft,
  circuit: Size,
  wanted: Circuit,
  lineup: Lineup,
  edit latest: Neighbors?,
) {
  missing = min(wanted.sets - draft.sets_made(circuit), draft.spares.size / wanted.kind.parts)
  if missing == 0 { return }
  goal = min(missing, prospects.most_new_sets(draft, wanted, lineup))
  if goal == 0 { return }

  reach = u32(wanted.tolerance)
  if latest?.reach != reach { latest = none }
  neighbors = latest.take() else Neighbors(lineup, reach)
  var walk = Walk(draft, circuit, wanted, goal)
  walk.run(lineup, neighbors)
  (draft, latest) = (walk.draft, neighbors)
}
