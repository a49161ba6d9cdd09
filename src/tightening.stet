// Makes sets closer by swapping, without changing how many each circuit has.
//
// Every move lowers the sum of the sets' costs, which is a whole number, so the moves run out.
import ./build_list { Circuit }
import ./draft { Draft, spread_with }
import ./neighbors { Neighbors }

// It's more than any tolerance, so that each microvolt of spread changes a set's cost.
const whole_tolerance = 1 << 30

// The square of the share of its tolerance that a set uses. The share makes a microvolt count for
// more in a tight circuit, and the square favors the sets with the least margin.
fn cost(spread: Int, circuit: Circuit) -> Int {
  require 0 <= spread <= circuit.tolerance

  share = spread * whole_tolerance / (circuit.tolerance + 1)
  share * share
}

// Returns whether anything changed. If nothing did, no swap of two parts would help.
pub fn improve(edit draft: Draft, circuits: [Circuit], neighbors: Neighbors) -> Bool {
  var changed = false
  for circuit in 0..circuits.size {
    if replace_widest(edit draft, circuit, circuits[circuit], neighbors) { changed = true }
  }

  for set in 0..draft.sets.size {
    while best_swap(draft, set, circuits, neighbors) is some((leaving, joining)) {
      draft.swap(leaving, joining, neighbors.differences)
      changed = true
    }
  }

  changed
}

// Replaces a circuit's widest sets with closer ones from the spare parts.
fn replace_widest(edit draft: Draft, circuit: Size, wanted: Circuit, neighbors: Neighbors) -> Bool {
  var widest_first = List<(Int, Size)>()
  for index, set in draft.sets {
    if set.circuit == circuit { widest_first.push((set.spread, index)) }
  }

  widest_first.sort_by(((spread, _)) => -spread)
  (widest, _) = widest_first.first() else return false

  groups = neighbors.closest_groups(wanted.kind, widest - 1, widest_first.size, draft.is_spare)
  for at, group in groups {
    (spread, set) = widest_first[at]
    if group.spread >= spread { break }
    draft.rebuild(set, group)
  }

  not groups.is_empty()
}

// Returns the member to give up and the part to take, for the swap that narrows this set and saves
// the most.
fn best_swap(
  draft: Draft,
  index: Size,
  circuits: [Circuit],
  neighbors: Neighbors,
) -> (Size, Size)? {
  set = draft.sets[index]
  var best: (Size, Size)? = none
  var most_saved = 0
  for slot, leaving in set.parts {
    // A part that narrows the set is close to each member that stays, so one's list will do.
    staying = set.parts[(slot + 1) % set.parts.size]
    for candidate in neighbors.within(staying, set.spread - 1) {
      if draft.set_of[candidate.part] == index { continue }
      ours = saving(draft, leaving, candidate.part, circuits, neighbors) else continue
      if ours <= 0 { continue }
      theirs = saving(draft, candidate.part, leaving, circuits, neighbors) else continue
      if ours + theirs > most_saved {
        (best, most_saved) = ((leaving, candidate.part), ours + theirs)
      }
    }
  }

  best
}

// Returns how far the cost of `leaving`'s set would fall with `joining` in its place, or none if
// the set would then miss its tolerance.
fn saving(
  draft: Draft,
  leaving: Size,
  joining: Size,
  circuits: [Circuit],
  neighbors: Neighbors,
) -> Int? {
  index = draft.set_of[leaving] else return 0
  set = draft.sets[index]
  circuit = circuits[set.circuit]
  spread = spread_with(set, leaving, joining, neighbors.differences)
  if spread > circuit.tolerance { none } else { cost(set.spread, circuit) - cost(spread, circuit) }
}
