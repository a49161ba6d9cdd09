// Makes sets closer by swapping, without changing how many each circuit has.
//
// Every move lowers the sum of the sets' costs, which is a whole number, so the moves run out.
import ./circuit { Circuit }
import ./bulk
import ./differences { Part }
import ./draft { Draft }
import ./groups { Group, closest_groups }
import ./lineup { Lineup, PartSet }

// It's more than any tolerance, so that each microvolt of spread changes a set's cost.
const whole_tolerance = 1 << 30

// The square of the share of its tolerance that a set uses. The share makes a microvolt count for
// more in a tight circuit, and the square favors the sets with the least margin.
fn cost(spread: u32, tolerance: u32) -> Int {
  used = share(spread, tolerance)
  used * used
}

fn share(spread: u32, tolerance: u32) -> Int {
  require spread <= tolerance

  Int(spread) * whole_tolerance / (Int(tolerance) + 1)
}

// Returns whether anything changed. If nothing did, no swap of two parts would help.
//
// A swap that didn't help last time can only help now if one of its parts is among `moved`, which
// has those whose sets have changed. It's left with the ones that this call moves.
pub fn improve(
  edit draft: Draft,
  edit moved: PartSet,
  circuits: [Circuit],
  lineup: Lineup,
) -> Bool {
  var changed = false
  for circuit in 0..circuits.size {
    if replace_widest(edit draft, circuit, circuits[circuit], lineup) { changed = true }
  }

  everyone = lineup.all_parts()
  if changed { moved = everyone }

  // Most sets have no swap, which all cores can find out at once.
  had_swap = bulk.filled_by(draft.sets.size, set => {
    among = if has_moved(draft, set, moved, lineup) { everyone } else { moved }
    best_swap(draft, set, among, lineup) is not none
  })

  moved = lineup.no_parts()
  for set, had_one in had_swap {
    loop {
      is_open = had_one or has_moved(draft, set, moved, lineup)
      (leaving, joining) =
        best_swap(draft, set, if is_open { everyone } else { moved }, lineup) else break
      if not draft.try_swap(joining, leaving, lineup) { panic("the best swap keeps the rules") }
      for part in [leaving, joining] { note_move(part, draft, edit moved, lineup) }
    }
  }

  changed or moved.size > 0
}

fn has_moved(draft: Draft, set: Size, moved: PartSet, lineup: Lineup) -> Bool {
  moved.has(draft.sets[set].group.members[0], lineup)
}

fn note_move(part: Part, draft: Draft, edit moved: PartSet, lineup: Lineup) {
  members = if draft.is_spare(part) {
    [part; 4]
  } else {
    draft.sets[draft.set_of[part]].group.members
  }

  for member in members { moved.put(member, true, lineup) }
}

// Replaces a circuit's widest sets with closer ones from the spare parts.
fn replace_widest(edit draft: Draft, circuit: Size, wanted: Circuit, lineup: Lineup) -> Bool {
  if draft.spares.size < wanted.kind.parts { return false }

  var widest_first = List<(Int, Size)>()
  for index, set in draft.sets {
    if set.circuit == circuit { widest_first.push((set.group.spread, index)) }
  }

  widest_first.sort_by(((spread, _)) => -spread)
  (widest, _) = widest_first.first() else return false

  groups = closest_groups(lineup, wanted.kind, widest - 1, widest_first.size, draft.spares, widest)
  for at, group in groups {
    (spread, set) = widest_first[at]
    if group.spread >= spread { break }
    draft.rebuild(set, group, lineup)
  }

  not groups.is_empty()
}

// A part that could take a member's place. `distance` is from the next member, and breaks ties.
data Offer { saved: Int, distance: u32, joining: Part }

fn Offer.beats(self, other: Offer) -> Bool {
  (-@saved, @distance, @joining) < (-other.saved, other.distance, other.joining)
}

// Returns the member to give up and the part to take, for the swap that narrows this set and saves
// the most.
simd fn best_swap(draft: Draft, index: Size, among: PartSet, lineup: Lineup) -> (Part, Part)? {
  set = draft.sets[index]
  Group { members, spread } = set.group
  our_share = share(spread, set.tolerance)
  var best: (Part, Part)? = none
  var most_saved = 0
  for slot, leaving in members {
    staying = members[(slot + 1) % 4]
    rest = draft.group_with(leaving, staying, lineup)
    if rest.spread == spread or lineup.nearest[staying] >= spread { continue }

    var best_offer = Offer { saved: most_saved, distance: 0, joining: 0 }
    lineup.each_near(rest.members, spread - 1, among, joining => {
      if draft.set_of[joining] == index
          or not may_afford(draft, joining, leaving, our_share, lineup) {
        return
      }

      theirs = saving(draft, joining, leaving, lineup) else return
      if theirs + our_share * our_share < best_offer.saved { return }
      ours = saving(draft, leaving, joining, lineup) else return
      if ours <= 0 or ours + theirs < best_offer.saved { return }

      distance = lineup.differences.between(staying, joining)
      offer = Offer { saved: ours + theirs, distance, joining }
      if offer.beats(best_offer) { best_offer = offer }
    })

    if best_offer.saved > most_saved {
      (best, most_saved) = ((leaving, best_offer.joining), best_offer.saved)
    }
  }

  best
}

// A quick test of whether `leaving`'s set could take `joining` instead. If its share grew by more
// than the other set's whole share, that would cost more than the other could save.
inline fn may_afford(
  draft: Draft,
  leaving: Part,
  joining: Part,
  other_share: Int,
  lineup: Lineup,
) -> Bool {
  if draft.is_spare(leaving) { return true }
  set = draft.sets[draft.set_of[leaving]]
  slack = (other_share + 1) * (Int(set.tolerance) + 1) / whole_tolerance
  limit = u32(min(set.group.spread + slack, set.tolerance))
  set.may_trade(lineup.ends[leaving], lineup.ends[joining], limit)
}

// Returns how far the cost of `leaving`'s set would fall with `joining` in its place, or none if
// the set would then miss its tolerance.
inline fn saving(draft: Draft, leaving: Part, joining: Part, lineup: Lineup) -> Int? {
  if draft.is_spare(leaving) { return 0 }
  set = draft.sets[draft.set_of[leaving]]
  spread = draft.group_with(leaving, joining, lineup).spread
  if spread > set.tolerance { return none }
  cost(set.group.spread, set.tolerance) - cost(spread, set.tolerance)
}
