// Makes sets closer by swapping, without changing how many each circuit has.
//
// Every move lowers the sum of the sets' costs, which is a whole number, so the moves run out.
import ./build_list { Circuit }
import ./differences { Part }
import ./draft { Draft }
import ./groups { closest_groups }
import ./lineup { Lineup }
import ./neighbors { Neighbors }

// It's more than any tolerance, so that each microvolt of spread changes a set's cost.
const whole_tolerance = 1 << 30

// The square of the share of its tolerance that a set uses. The share makes a microvolt count for
// more in a tight circuit, and the square favors the sets with the least margin.
fn cost(spread: u32, tolerance: u32) -> Int {
  require spread <= tolerance

  share = Int(spread) * whole_tolerance / (Int(tolerance) + 1)
  share * share
}

// Returns whether anything changed. If nothing did, no swap of two parts would help.
pub fn improve(
  edit draft: Draft,
  circuits: [Circuit],
  lineup: Lineup,
  neighbors: Neighbors,
) -> Bool {
  var changed = false
  for circuit in 0..circuits.size {
    if replace_widest(edit draft, circuit, circuits[circuit], lineup) { changed = true }
  }

  for set in 0..draft.sets.size {
    while best_swap(draft, set, lineup, neighbors) is some((leaving, joining)) {
      draft.swap(leaving, joining, lineup)
      changed = true
    }
  }

  changed
}

// Replaces a circuit's widest sets with closer ones from the spare parts.
fn replace_widest(edit draft: Draft, circuit: Size, wanted: Circuit, lineup: Lineup) -> Bool {
  var widest_first = List<(Int, Size)>()
  for index, set in draft.sets {
    if set.circuit == circuit { widest_first.push((set.group.spread, index)) }
  }

  widest_first.sort_by(((spread, _)) => -spread)
  (widest, _) = widest_first.first() else return false

  groups = closest_groups(lineup, wanted.kind, widest - 1, widest_first.size, draft.spares, widest)
  for at, group in groups {
    (spread, set) = widest_first[at]
    if group.spread >= spread { break }
    draft.rebuild(set, group, lineup)
  }

  not groups.is_empty()
}

// Returns the member to give up and the part to take, for the swap that narrows this set and saves
// the most.
simd fn best_swap(
  draft: Draft,
  index: Size,
  lineup: Lineup,
  neighbors: Neighbors,
) -> (Part, Part)? {
  set = draft.sets[index]
  var best: (Part, Part)? = none
  var most_saved = 0
  for slot, leaving in set.group.members {
    // A part that narrows the set is close to each member that stays, so one's list will do.
    staying = set.group.members[(slot + 1) % 4]
    if staying == leaving { continue }
    for candidate in neighbors.within(staying, Int(set.group.spread) - 1) {
      if draft.set_of[candidate.part] == index { continue }
      ours = saving(draft, leaving, candidate.part, lineup) else continue
      if ours <= 0 { continue }
      theirs = saving(draft, candidate.part, leaving, lineup) else continue
      if ours + theirs > most_saved {
        (best, most_saved) = ((leaving, candidate.part), ours + theirs)
      }
    }
  }

  best
}

// Returns how far the cost of `leaving`'s set would fall with `joining` in its place, or none if
// the set would then miss its tolerance.
inline fn saving(draft: Draft, leaving: Part, joining: Part, lineup: Lineup) -> Int? {
  if draft.is_spare(leaving) { return 0 }
  set = draft.sets[draft.set_of[leaving]]
  spread = draft.group_with(leaving, joining, lineup).spread
  if spread > set.tolerance { return none }
  cost(set.group.spread, set.tolerance) - cost(spread, set.tolerance)
}
