// Makes up a shortage by swapping.
//
// Taking the closest sets first strands parts: of four in a row, it pairs the middle two. So this
// makes random swaps that keep every set within its tolerance, which moves the spare parts around
// until enough of them meet to form another set. No set is ever given up.
import random { Rng }
import ./build_list { Circuit }
import ./differences { Members, Part }
import ./draft { Draft, no_set }
import ./groups { Nearby }
import ./lineup { Lineup }
import ./neighbors { Neighbors }
import ./prospects

// The search gives up after this many tries for each part in the batch have found no new set.
const patience = 1000

// How many more times a part is drawn in the hope of a spare one.
const draws_for_a_spare = 16

// It's fixed, so that the same files always give the same sheet.
const seed = 1

// Adds as many of a circuit's missing sets as it can. Swaps that lead to none are undone.
// `latest` keeps the lists of neighbors for the next circuit, which may have the same tolerance.
pub fn fill(
  edit draft: Draft,
  circuit: Size,
  wanted: Circuit,
  lineup: Lineup,
  edit latest: Neighbors?,
) {
  missing = min(wanted.sets - draft.sets_made(circuit), draft.spares.size / wanted.kind.parts)
  if missing == 0 { return }
  goal = min(missing, prospects.most_new_sets(draft, wanted, lineup))
  if goal == 0 { return }

  reach = u32(wanted.tolerance)
  if latest?.reach != reach { latest = none }
  neighbors = latest.take() else Neighbors(lineup, reach)
  walk(edit draft, circuit, wanted, goal, lineup, neighbors)
  latest = neighbors
}

simd fn walk(
  edit draft: Draft,
  circuit: Size,
  wanted: Circuit,
  goal: Int,
  lineup: Lineup,
  neighbors: Neighbors,
) {
  var missing = goal
  var trial = copy draft, rng = random.new(seed), nearby = Nearby {}, tries = 0

  while missing > 0 and tries < patience * lineup.parts.size {
    tries += 1

    // The spares held no set before the move, so a new one has to use a part that it freed.
    released = random_move(edit trial, lineup, neighbors, edit nearby, edit rng) else continue
    for slot, freed in released {
      if slot > 0 and freed == released[slot - 1] { continue }
      if missing == 0 or not trial.is_spare(freed) { continue }
      group = nearby.closest_group(lineup, freed, wanted.kind, wanted.tolerance, trial.spares)
        else continue

      trial.add(circuit, wanted, group, lineup)
      draft = copy trial
      (missing, tries) = (missing - 1, 0)
    }
  }
}

// Tries one move between a part and a neighbor. Returns the parts it frees.
inline fn random_move(
  edit draft: Draft,
  lineup: Lineup,
  neighbors: Neighbors,
  edit nearby: Nearby,
  edit rng: Rng,
) -> Members? {
  part = random_part(draft, edit rng)
  span = neighbors.spans[part]
  if span.count == 0 { return none }

  set = draft.set_of[neighbors.at(span.start + rng.below(span.count))]
  if set != no_set {
    // The part joins its neighbor's set, in place of any member.
    other = draft.sets[set].group.members[rng.below(4)]
    if draft.set_of[part] != set
        and can_replace(draft, part, other, lineup)
        and can_replace(draft, other, part, lineup) {
      draft.swap(part, other, lineup)
      if draft.is_spare(other) { return [other; 4] }
    }
  } else if draft.is_spare(part) and not draft.sets.is_empty() {
    // Spare parts that are close to each other may stand in for a whole set, however far off.
    index = rng.below(draft.sets.size)
    (kind, tolerance) = (draft.sets[index].kind, draft.sets[index].tolerance)
    group = try nearby.closest_group(lineup, part, kind, tolerance, draft.spares)
    return draft.rebuild(index, group, lineup)
  }

  none
}

// Favors spare parts, since only their moves can lead straight to a new set.
fn random_part(draft: Draft, edit rng: Rng) -> Part {
  var part = Part(rng.below(draft.set_of.size))
  for _ in 0..draws_for_a_spare {
    if draft.is_spare(part) { break }
    part = Part(rng.below(draft.set_of.size))
  }

  part
}

inline fn can_replace(draft: Draft, leaving: Part, joining: Part, lineup: Lineup) -> Bool {
  draft.is_spare(leaving)
    or draft.group_with(leaving, joining, lineup).spread
      <= draft.sets[draft.set_of[leaving]].tolerance
}
