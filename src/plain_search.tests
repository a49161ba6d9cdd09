// The search without any tuning, and with a whole table of differences. It says which sets
// the fast one has to find, so it shares none of its code.
import random { Rng }
import ./circuit { Circuit, Kind, serving_order }
import ./drift { Curve }
import ./plan { MatchedSet, Plan }

pub fn divide(curves: [Curve], circuits: [Circuit]) -> Plan {
  neighbors =
    Neighbors(Differences(curves), circuits.map(circuit => circuit.tolerance).max() else 0)
  order = serving_order(circuits)
  var draft = Draft(curves.size)
  serve(edit draft, order, circuits, neighbors)

  // A circuit that can use the parts of later ones takes them, and those are served again.
  var turn: Size = 0
  while turn < order.size {
    var so_far = Draft(curves.size)
    for set in draft.sets.filter(set => order[..=turn].has(set.circuit)) {
      so_far.add(set.circuit, Group { parts: set.parts, spread: set.spread })
    }

    add_closest(edit so_far, order[turn], circuits, neighbors)
    if so_far.sets_made(order[turn]) > draft.sets_made(order[turn]) {
      serve(edit so_far, order[turn..], circuits, neighbors)
      (draft, turn) = (so_far, 0)
    } else {
      turn += 1
    }
  }

  sets = draft.sets.sorted_by(set => (set.circuit, set.spread))
  plan.certify(sets, circuits, curves) else panic("the search proposed sets that break a rule")
}

fn serve(edit draft: Draft, waiting: [Size], circuits: [Circuit], neighbors: Neighbors) {
  for circuit in waiting {
    add_closest(edit draft, circuit, circuits, neighbors)
    fill(edit draft, circuit, circuits, neighbors)
  }

  deal(edit draft, circuits)

  // Any swap may free the parts for a set that's still missing.
  loop {
    for circuit in serving_order(circuits) { add_closest(edit draft, circuit, circuits, neighbors) }
    if not improve(edit draft, circuits, neighbors) { break }
  }
}

// Makes as many of a circuit's missing sets as the spare parts allow, closest first.
fn add_closest(edit draft: Draft, circuit: Size, circuits: [Circuit], neighbors: Neighbors) {
  wanted = circuits[circuit]
  missing = wanted.sets - draft.sets_made(circuit)
  for group in neighbors.closest_groups(wanted.kind, wanted.tolerance, missing, draft.is_spare) {
    draft.add(circuit, group)
  }
}

// Each circuit in turn takes the closest sets that it can use, whichever circuits they were made
// for.
fn deal(edit draft: Draft, circuits: [Circuit]) {
  var left = List.filled_by(draft.sets.size, set => set).sorted_by(set => draft.sets[set].spread)
  for circuit in serving_order(circuits) {
    wanted = circuits[circuit]
    usable = left.filter(set => suits(draft.sets[set], wanted))
    taken = usable.first_items(wanted.sets)
    for set in taken { draft.sets[set].circuit = circuit }
    left.retain(set => not taken.has(set))
  }
}

type Differences { rows: List<List<u32>>, parts: Size }

fn Differences.new(curves: [Curve]) -> Differences {
  Differences { rows: curves.map(a => curves.map(b => difference(a, b))), parts: curves.size }
}

fn difference(a: Curve, b: Curve) -> u32 {
  var worst = 0
  for current, offset in a { worst = max(worst, (Int(offset) - b[current]).abs()) }
  u32(worst)
}

fn Differences.row(self, part: Size) -> [u32] { @rows[part] }
fn Differences.between(self, a: Size, b: Size) -> Int { @rows[a][b] }

// `distance` is the worst difference from the part whose list this is in.
data Neighbor { part: u32, distance: u32 }

// Parts that could be a set, and the worst difference between two of them.
data Group { parts: List<Size>, spread: Int }

// Each part's list has the other parts that are within reach, nearest first.
type Neighbors { differences: Differences, lists: List<List<Neighbor>> }

// No search finds a group whose spread is more than `reach`.
fn Neighbors.new(take differences: Differences, reach: Int) -> Neighbors {
  lists = List.filled_by(differences.parts, part => {
    var list = List<Neighbor>()
    for other, distance in differences.row(part) {
      if distance <= reach and other != part { list.push(Neighbor { part: u32(other), distance }) }
    }

    list.sort_by_int(neighbor => neighbor.distance)
    list
  })

  Neighbors { differences, lists }
}

// Returns the other parts that differ from `part` by no more than `limit`, nearest first.
fn Neighbors.within(self, part: Size, limit: Int) -> [Neighbor] {
  @lists[part][..@lists[part].partition_point(neighbor => neighbor.distance <= limit)]
}

// Returns up to `count` groups that share no part. Each is the closest that's left after those
// before it, and none has a spread over `limit`.
fn Neighbors.closest_groups(
  self,
  kind: Kind,
  limit: Int,
  count: Int,
  take is_spare: List<Bool>,
) -> List<Group> {
  var groups = List<Group>(), queue = Heap<Group>()
  if count == 0 { return groups }
  for seed, spare in is_spare {
    if spare and @closest_group(seed, kind, limit, is_spare) is some(group) {
      queue.push(group, is_closer)
    }
  }

  // Taking parts can only widen a seed's best group, so one that's stale is redone when it comes
  // up.
  while groups.size < count and queue.pop(is_closer) is some(group) {
    seed = group.parts[0]
    if group.parts.all(part => is_spare[part]) {
      for part in group.parts { is_spare[part] = false }
      groups.push(group)
    } else if is_spare[seed] and @closest_group(seed, kind, limit, is_spare) is some(next) {
      queue.push(next, is_closer)
    }
  }

  groups
}

fn is_closer(a: Group, b: Group) -> Bool { (a.spread, a.parts[0]) < (b.spread, b.parts[0]) }

// Returns the closest group of `seed`, which comes first in it, and other parts that are spare.
fn Neighbors.closest_group(self, seed: Size, kind: Kind, limit: Int, is_spare: [Bool]) -> Group? {
  match kind {
    :pair => @closest_pair(seed, limit, is_spare)
    :quartet => @closest_quartet(seed, limit, is_spare)
  }
}

fn Neighbors.closest_pair(self, seed: Size, limit: Int, is_spare: [Bool]) -> Group? {
  for neighbor in @lists[seed] {
    if neighbor.distance > limit { break }
    if is_spare[neighbor.part] {
      return Group { parts: [seed, neighbor.part], spread: neighbor.distance }
    }
  }

  none
}

// Tries each neighbor in turn as the member that's farthest from the seed. No quartet is closer
// than that member is, so the search ends as soon as it's too far to beat the best so far.
fn Neighbors.closest_quartet(self, seed: Size, limit: Int, is_spare: [Bool]) -> Group? {
  var best: Group? = none
  var bound = limit, nearer = List<Size>()
  for farthest in @lists[seed] {
    if farthest.distance > bound { break }
    if not is_spare[farthest.part] { continue }

    from_farthest = @differences.row(farthest.part)
    for at, third in nearer {
      trio_spread = max(farthest.distance, from_farthest[third])
      if trio_spread > bound { continue }

      from_third = @differences.row(third)
      for second in nearer[..at] {
        spread = Int(max(trio_spread, max(from_farthest[second], from_third[second])))
        if spread <= bound {
          best = Group { parts: [seed, second, third, farthest.part], spread }
          bound = spread - 1
        }
      }
    }

    nearer.push(farthest.part)
  }

  best
}

// `set_of` has each part's index in `sets`. `is_spare` is true where that's none, and is kept
// apart so that the search for groups reads one byte for each part.
type Draft { sets: List<MatchedSet>, set_of: List<Size?>, is_spare: List<Bool> }

fn Draft.new(parts: Size) -> Draft {
  Draft { sets: [], set_of: List.filled(parts, none), is_spare: List.filled(parts, true) }
}

fn Draft.sets_made(self, circuit: Size) -> Int { @sets.count(set => set.circuit == circuit) }

fn Draft.add(edit self, circuit: Size, group: Group) {
  require group.parts.all(part => @is_spare[part])

  for part in group.parts { @place(part, @sets.size) }
  @sets.push(MatchedSet { circuit, parts: group.parts, spread: group.spread })
}

// Gives a set new parts, and returns its old ones, which become spare.
fn Draft.rebuild(edit self, set: Size, group: Group) -> ignorable List<Size> {
  require group.parts.all(part => @is_spare[part])

  released = replace(edit @sets[set].parts, group.parts)
  @sets[set].spread = group.spread
  for part in released { @place(part, none) }
  for part in group.parts { @place(part, set) }
  released
}

// Has two parts trade places. One of them may be spare.
fn Draft.swap(edit self, a: Size, b: Size, differences: Differences) {
  require @set_of[a] != @set_of[b]

  (set_of_a, set_of_b) = (@set_of[a], @set_of[b])
  if set_of_a is some(set) { substitute(edit @sets[set], a, b, differences) }
  if set_of_b is some(set) { substitute(edit @sets[set], b, a, differences) }
  @place(a, set_of_b)
  @place(b, set_of_a)
}

fn substitute(edit set: MatchedSet, leaving: Size, joining: Size, differences: Differences) {
  set.spread = spread_with(set, leaving, joining, differences)
  for edit part in set.parts {
    if part == leaving { part = joining }
  }
}

// Returns the spread that a set would have if one of its parts gave way to another.
fn spread_with(set: MatchedSet, leaving: Size, joining: Size, differences: Differences) -> Int {
  var spread = 0
  for at, part in set.parts {
    if part == leaving { continue }
    spread = max(spread, differences.between(joining, part))
    for other in set.parts[..at] {
      if other != leaving { spread = max(spread, differences.between(part, other)) }
    }
  }

  spread
}

fn Draft.place(edit self, part: Size, set: Size?) {
  @set_of[part] = set
  @is_spare[part] = set is none
}

// The search gives up after this many tries for each part in the batch have found no new set.
const patience = 1000

// How many more times a part is drawn in the hope of a spare one.
const draws_for_a_spare = 16

// After this many for each part, sets trade circuits, and do so again after each interval.
const tries_before_trades = 250
const trade_interval = 2

// They're fixed, so that the same files always give the same sheet.
const random_seed = 1
const trade_seed = 2

// Adds as many of a circuit's missing sets as it can. Swaps that lead to none are undone.
fn fill(edit draft: Draft, circuit: Size, circuits: [Circuit], neighbors: Neighbors) {
  wanted = circuits[circuit]
  var missing = wanted.sets - draft.sets_made(circuit)
  var spares = draft.is_spare.count(spare => spare)
  var trial = copy draft, rng = random.new(random_seed), tries = 0
  var partners = random.new(trade_seed)
  parts = draft.is_spare.size

  while missing > 0 and spares >= wanted.kind.parts and tries < patience * parts {
    overdue = tries - tries_before_trades * parts
    if overdue >= 0 and overdue % (trade_interval * parts) == 0 {
      trade_circuits(edit trial, circuits, edit partners)
    }

    tries += 1

    // The spares held no set before the move, so a new one has to use a part that it freed.
    for freed in random_move(edit trial, wanted.tolerance, circuits, neighbors, edit rng) {
      if missing == 0 or not trial.is_spare[freed] { continue }
      group =
        neighbors.closest_group(freed, wanted.kind, wanted.tolerance, trial.is_spare) else continue

      trial.add(circuit, group)
      draft = copy trial
      (missing, spares, tries) = (missing - 1, spares - wanted.kind.parts, 0)
    }
  }
}

fn trade_circuits(edit draft: Draft, circuits: [Circuit], edit rng: Rng) {
  for a in 0..draft.sets.size {
    b = rng.below(draft.sets.size)
    (ours, theirs) = (draft.sets[a].circuit, draft.sets[b].circuit)
    if suits(draft.sets[a], circuits[theirs]) and suits(draft.sets[b], circuits[ours]) {
      (draft.sets[a].circuit, draft.sets[b].circuit) = (theirs, ours)
    }
  }
}

fn suits(set: MatchedSet, circuit: Circuit) -> Bool {
  set.parts.size == circuit.kind.parts and set.spread <= circuit.tolerance
}

// Tries one move between a part and a neighbor that's within `reach`. Returns the parts it frees.
fn random_move(
  edit draft: Draft,
  reach: Int,
  circuits: [Circuit],
  neighbors: Neighbors,
  edit rng: Rng,
) -> List<Size> {
  part = random_part(draft, edit rng)
  neighbor = rng.choice(neighbors.within(part, reach)) else return []

  if draft.set_of[neighbor.part] is some(set) {
    // The part joins its neighbor's set, in place of any member.
    other = rng.choice(draft.sets[set].parts) else panic("a set has parts")
    if draft.set_of[part] != set and can_swap(draft, part, other, circuits, neighbors) {
      draft.swap(part, other, neighbors.differences)
      if draft.is_spare[other] { return [other] }
    }
  } else if draft.is_spare[part] and not draft.sets.is_empty() {
    // Spare parts that are close to each other may stand in for a whole set, however far off.
    set = rng.below(draft.sets.size)
    circuit = circuits[draft.sets[set].circuit]
    group = neighbors.closest_group(part, circuit.kind, circuit.tolerance, draft.is_spare)
    if group is some(found) { return draft.rebuild(set, found) }
  }

  []
}

// Favors spare parts, since only their moves can lead straight to a new set.
fn random_part(draft: Draft, edit rng: Rng) -> Size {
  var part = rng.below(draft.is_spare.size)
  for _ in 0..draws_for_a_spare {
    if draft.is_spare[part] { break }
    part = rng.below(draft.is_spare.size)
  }

  part
}

fn can_swap(draft: Draft, a: Size, b: Size, circuits: [Circuit], neighbors: Neighbors) -> Bool {
  [(a, b), (b, a)].all(((leaving, joining)) => {
    index = draft.set_of[leaving] else return true
    set = draft.sets[index]
    spread_with(set, leaving, joining, neighbors.differences) <= circuits[set.circuit].tolerance
  })
}

// It's more than any tolerance, so that each microvolt of spread changes a set's cost.
const whole_tolerance = 1 << 30

// The square of the share of its tolerance that a set uses. The share makes a microvolt count for
// more in a tight circuit, and the square favors the sets with the least margin.
fn cost(spread: Int, circuit: Circuit) -> Int {
  require 0 <= spread <= circuit.tolerance

  share = spread * whole_tolerance / (circuit.tolerance + 1)
  share * share
}

// Returns whether anything changed. If nothing did, no swap of two parts would help.
fn improve(edit draft: Draft, circuits: [Circuit], neighbors: Neighbors) -> Bool {
  var changed = false
  for circuit in 0..circuits.size {
    if replace_widest(edit draft, circuit, circuits[circuit], neighbors) { changed = true }
  }

  for set in 0..draft.sets.size {
    while best_swap(draft, set, circuits, neighbors) is some((leaving, joining)) {
      draft.swap(leaving, joining, neighbors.differences)
      changed = true
    }
  }

  changed
}

// Replaces a circuit's widest sets with closer ones from the spare parts.
fn replace_widest(edit draft: Draft, circuit: Size, wanted: Circuit, neighbors: Neighbors) -> Bool {
  var widest_first = List<(Int, Size)>()
  for index, set in draft.sets {
    if set.circuit == circuit { widest_first.push((set.spread, index)) }
  }

  widest_first.sort_by(((spread, _)) => -spread)
  (widest, _) = widest_first.first() else return false

  groups = neighbors.closest_groups(wanted.kind, widest - 1, widest_first.size, draft.is_spare)
  for at, group in groups {
    (spread, set) = widest_first[at]
    if group.spread >= spread { break }
    draft.rebuild(set, group)
  }

  not groups.is_empty()
}

// Returns the member to give up and the part to take, for the swap that narrows this set and saves
// the most.
fn best_swap(
  draft: Draft,
  index: Size,
  circuits: [Circuit],
  neighbors: Neighbors,
) -> (Size, Size)? {
  set = draft.sets[index]
  var best: (Size, Size)? = none
  var most_saved = 0
  for slot, leaving in set.parts {
    // A part that narrows the set is close to each member that stays, so one's list will do.
    staying = set.parts[(slot + 1) % set.parts.size]
    for candidate in neighbors.within(staying, set.spread - 1) {
      if draft.set_of[candidate.part] == index { continue }
      ours = saving(draft, leaving, candidate.part, circuits, neighbors) else continue
      if ours <= 0 { continue }
      theirs = saving(draft, candidate.part, leaving, circuits, neighbors) else continue
      if ours + theirs > most_saved {
        (best, most_saved) = ((leaving, candidate.part), ours + theirs)
      }
    }
  }

  best
}

// Returns how far the cost of `leaving`'s set would fall with `joining` in its place, or none if
// the set would then miss its tolerance.
fn saving(
  draft: Draft,
  leaving: Size,
  joining: Size,
  circuits: [Circuit],
  neighbors: Neighbors,
) -> Int? {
  index = draft.set_of[leaving] else return 0
  set = draft.sets[index]
  circuit = circuits[set.circuit]
  spread = spread_with(set, leaving, joining, neighbors.differences)
  if spread > circuit.tolerance { none } else { cost(set.spread, circuit) - cost(spread, circuit) }
}
