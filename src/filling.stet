// Makes up a shortage by swapping.
//
// Taking the closest sets first strands parts: of four in a row, it pairs the middle two. So this
// makes random swaps that keep every set within its tolerance, which moves the spare parts around
// until enough of them meet to form another set. No set is ever given up.
import random { Rng }
import ./build_list { Circuit }
import ./draft { Draft, spread_with }
import ./neighbors { Neighbors }

// The search gives up after this many tries for each part in the batch have found no new set.
const patience = 1000

// How many more times a part is drawn in the hope of a spare one.
const draws_for_a_spare = 16

// It's fixed, so that the same files always give the same sheet.
const seed = 1

// Adds as many of a circuit's missing sets as it can. Swaps that lead to none are undone.
pub fn fill(edit draft: Draft, circuit: Size, circuits: [Circuit], neighbors: Neighbors) {
  wanted = circuits[circuit]
  var missing = wanted.sets - draft.sets_made(circuit)
  var spares = draft.is_spare.count(spare => spare)
  var trial = copy draft, rng = random.new(seed), tries = 0

  while missing > 0 and spares >= wanted.kind.parts and tries < patience * draft.is_spare.size {
    tries += 1

    // The spares held no set before the move, so a new one has to use a part that it freed.
    for freed in random_move(edit trial, wanted.tolerance, circuits, neighbors, edit rng) {
      if missing == 0 or not trial.is_spare[freed] { continue }
      group =
        neighbors.closest_group(freed, wanted.kind, wanted.tolerance, trial.is_spare) else continue

      trial.add(circuit, group)
      draft = copy trial
      (missing, spares, tries) = (missing - 1, spares - wanted.kind.parts, 0)
    }
  }
}

// Tries one move between a part and a neighbor that's within `reach`. Returns the parts it frees.
fn random_move(
  edit draft: Draft,
  reach: Int,
  circuits: [Circuit],
  neighbors: Neighbors,
  edit rng: Rng,
) -> List<Size> {
  part = random_part(draft, edit rng)
  neighbor = rng.choice(neighbors.within(part, reach)) else return []

  if draft.set_of[neighbor.part] is some(set) {
    // The part joins its neighbor's set, in place of any member.
    other = rng.choice(draft.sets[set].parts) else panic("a set has parts")
    if draft.set_of[part] != set and can_swap(draft, part, other, circuits, neighbors) {
      draft.swap(part, other, neighbors.differences)
      if draft.is_spare[other] { return [other] }
    }
  } else if draft.is_spare[part] and not draft.sets.is_empty() {
    // Spare parts that are close to each other may stand in for a whole set, however far off.
    set = rng.below(draft.sets.size)
    circuit = circuits[draft.sets[set].circuit]
    group = neighbors.closest_group(part, circuit.kind, circuit.tolerance, draft.is_spare)
    if group is some(found) { return draft.rebuild(set, found) }
  }

  []
}

// Favors spare parts, since only their moves can lead straight to a new set.
fn random_part(draft: Draft, edit rng: Rng) -> Size {
  var part = rng.below(draft.is_spare.size)
  for _ in 0..draws_for_a_spare {
    if draft.is_spare[part] { break }
    part = rng.below(draft.is_spare.size)
  }

  part
}

fn can_swap(draft: Draft, a: Size, b: Size, circuits: [Circuit], neighbors: Neighbors) -> Bool {
  [(a, b), (b, a)].all(((leaving, joining)) => {
    index = draft.set_of[leaving] else return true
    set = draft.sets[index]
    spread_with(set, leaving, joining, neighbors.differences) <= circuits[set.circuit].tolerance
  })
}
