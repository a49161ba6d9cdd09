// Makes sets closer by swapping, without changing how many each circuit has.
//
// Every move lowers the sum of the sets' costs, which is a whole number, so the moves run out.
import ./build_list { Circuit }
import ./differences { Part }
import ./draft { Draft }
import ./groups { Group, closest_groups }
import ./lineup { Lineup }

// It's more than any tolerance, so that each microvolt of spread changes a set's cost.
const whole_tolerance = 1 << 30

// The square of the share of its tolerance that a set uses. The share makes a microvolt count for
// more in a tight circuit, and the square favors the sets with the least margin.
fn cost(spread: u32, tolerance: u32) -> Int {
  require spread <= tolerance

  share = Int(spread) * whole_tolerance / (Int(tolerance) + 1)
  share * share
}

// Returns whether anything changed. If nothing did, no swap of two parts would help.
pub fn improve(edit draft: Draft, circuits: [Circuit], lineup: Lineup) -> Bool {
  var changed = false
  for circuit in 0..circuits.size {
    if replace_widest(edit draft, circuit, circuits[circuit], lineup) { changed = true }
  }

  for set in 0..draft.sets.size {
    while best_swap(draft, set, lineup) is some((leaving, joining)) {
      if not draft.try_swap(joining, leaving, lineup) { panic("the best swap keeps the rules") }
      changed = true
    }
  }

  changed
}

// Replaces a circuit's widest sets with closer ones from the spare parts.
fn replace_widest(edit draft: Draft, circuit: Size, wanted: Circuit, lineup: Lineup) -> Bool {
  var widest_first = List<(Int, Size)>()
  for index, set in draft.sets {
    if set.circuit == circuit { widest_first.push((set.group.spread, index)) }
  }

  widest_first.sort_by(((spread, _)) => -spread)
  (widest, _) = widest_first.first() else return false

  groups = closest_groups(lineup, wanted.kind, widest - 1, widest_first.size, draft.spares, widest)
  for at, group in groups {
    (spread, set) = widest_first[at]
    if group.spread >= spread { break }
    draft.rebuild(set, group, lineup)
  }

  not groups.is_empty()
}

// A part that could take a member's place. `distance` is from the next member, and breaks ties.
data Offer { saved: Int, distance: u32, joining: Part }

fn Offer.beats(self, other: Offer) -> Bool {
  (-@saved, @distance, @joining) < (-other.saved, other.distance, other.joining)
}

// Returns the member to give up and the part to take, for the swap that narrows this set and saves
// the most.
simd fn best_swap(draft: Draft, index: Size, lineup: Lineup) -> (Part, Part)? {
  set = draft.sets[index]
  Group { members, spread } = set.group
  var best: (Part, Part)? = none
  var most_saved = 0
  for slot, leaving in members {
    staying = members[(slot + 1) % 4]
    rest = draft.group_with(leaving, staying, lineup)
    if rest.spread == spread or lineup.nearest[staying] >= spread { continue }

    var best_offer = Offer { saved: most_saved, distance: 0, joining: 0 }
    lineup.each_block_near(
      rest.members,
      spread - 1,
      block => lineup.lanes_of(block),
      (block, lanes) => {
        lineup.each_part_in(block, lanes, joining => {
          if draft.set_of[joining] == index { return }
          theirs = saving(draft, joining, leaving, lineup) else return
          ours = saving(draft, leaving, joining, lineup) else return
          if ours <= 0 or ours + theirs < best_offer.saved { return }

          distance = lineup.differences.between(staying, joining)
          offer = Offer { saved: ours + theirs, distance, joining }
          if offer.beats(best_offer) { best_offer = offer }
        })
      },
    )

    if best_offer.saved > most_saved {
      (best, most_saved) = ((leaving, best_offer.joining), best_offer.saved)
    }
  }

  best
}

// Returns how far the cost of `leaving`'s set would fall with `joining` in its place, or none if
// the set would then miss its tolerance.
inline fn saving(draft: Draft, leaving: Part, joining: Part, lineup: Lineup) -> Int? {
  if draft.is_spare(leaving) { return 0 }
  set = draft.sets[draft.set_of[leaving]]
  spread = draft.group_with(leaving, joining, lineup).spread
  if spread > set.tolerance { return none }
  cost(set.group.spread, set.tolerance) - cost(spread, set.tolerance)
}
