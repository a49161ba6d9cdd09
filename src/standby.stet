// Chooses a spare part for each set's bag, which can replace any one of the set's own.
import ./advice { Suggestion }
import ./circuit { Circuit, Tolerance }
import ./differences { Differences, Members, Part }
import ./drift { Curve }
import ./groups { Group }
import ./lineup { Lineup, PartSet }
import ./plain { are_matched }
import ./plan { MatchedSet, keep_the_rules }
import ./shortage { is_spare, spare_parts }

// Each set's standby, if it has one, in the order of the plan's sets.
pub type Standbys = List<Size?>

// `serving_order` has the circuits' indexes. The sets choose in that order, and then in their own.
pub fn choose(
  sets: [MatchedSet],
  circuits: [Circuit],
  serving_order: [Size],
  suggestions: [Suggestion],
  lineup: Lineup,
) -> Standbys {
  proved require keep_the_rules(sets, circuits, lineup.differences.curves)
  claim are_safe(result, sets, circuits, suggestions, lineup.differences.curves)

  // If a part that's left would suit a set, the set has a closer one, or an earlier one as close.
  claim every index, set in sets {
    every part in 0..lineup.parts.size {
      if is_available(part, sets, suggestions) and not is_chosen(part, result) {
        is_no_better(part, result[index], set, circuits[set.circuit].tolerance, lineup.differences)
      }
    }
  }

  var free = spare_parts(sets, lineup)
  for suggestion in suggestions { free.put(Part(suggestion.part), false, lineup) }

  var standbys: Standbys = List.filled(sets.size, none)
  order = turns(sets, serving_order)
  for turn, index in order {
    invariant every part in 0..lineup.parts.size {
      free.holds(part, lineup)
        == (is_available(part, sets, suggestions) and not is_chosen(part, standbys))
    }

    invariant every later in order[turn..] { standbys[later] is none }
    invariant every done in order[..turn] {
      tolerance = circuits[sets[done].circuit].tolerance
      every part in 0..lineup.parts.size {
        if free.holds(part, lineup) {
          is_no_better(part, standbys[done], sets[done], tolerance, lineup.differences)
        }
      }
    }

    set = sets[index]
    part = closest(set, circuits[set.circuit].tolerance, free, lineup) else continue
    free.put(Part(part), false, lineup)
    standbys[index] = part
  }

  standbys
}

// Each standby is within tolerance of all its set's parts, so it can replace any of them. It's in
// no set and no other bag, and isn't to be measured again.
pub spec fn are_safe(
  standbys: Standbys,
  sets: [MatchedSet],
  circuits: [Circuit],
  suggestions: [Suggestion],
  curves: [Curve],
) -> Bool {
  standbys.size == sets.size and every index, set in sets {
    if standbys[index] is some(part) {
      circuits.get(set.circuit) is some(circuit)
        and (every own in set.parts { are_matched(own, part, circuit.tolerance, curves) })
        and is_available(part, sets, suggestions)
        and every other in 0..sets.size { other == index or standbys[other] != some(part) }
    }
  }
}

spec fn is_available(part: Int, sets: [MatchedSet], suggestions: [Suggestion]) -> Bool {
  is_spare(part, sets) and every suggestion in suggestions { suggestion.part != part }
}

spec fn is_chosen(part: Int, standbys: Standbys) -> Bool {
  any standby in standbys { standby is some(chosen) and chosen == part }
}

// The part is out of tolerance, or there's a standby that's closer, or as close and no later.
spec fn is_no_better(
  part: Int,
  standby: Size?,
  set: MatchedSet,
  tolerance: Int,
  all: Differences,
) -> Bool {
  distance = plain_distance(set.parts, part, all)
  distance > tolerance
    or (standby is some(chosen)
      and (plain_distance(set.parts, chosen, all), Int(chosen)) <= (distance, part))
}

// A part's worst difference from any of a set's.
spec fn plain_distance(parts: [Size], part: Int, all: Differences) -> Int {
  claim every own in parts { all.plain(own, part) <= result }
  claim if parts.is_empty() {
    result == 0
  } else {
    any own in parts { all.plain(own, part) == result }
  }

  last = parts.last() else return 0
  max(plain_distance(parts[..parts.size - 1], part, all), all.plain(last, part))
}

// Returns the sets' indexes, in the order that they choose.
fn turns(sets: [MatchedSet], serving_order: [Size]) -> List<Size> {
  claim every index in 0..sets.size { result.has(index) }
  claim every turn, index in result { index < sets.size and not result[..turn].has(index) }

  ranks = sets.map(set => serving_order.find(set.circuit) else panic("every circuit is served"))
  List.filled_by(sets.size, index => Size(index)).sorted_by(index => ranks[index])
}

// Parts are numbered in tray order, so the lowest number wins a tie.
simd fn closest(set: MatchedSet, tolerance: Tolerance, free: PartSet, lineup: Lineup) -> Size? {
  proved require set.parts.size > 0, every own in set.parts { own < lineup.parts.size }
  claim if result is some(part) {
    free.holds(part, lineup) and plain_distance(set.parts, part, lineup.differences) <= tolerance
  }

  claim every part in 0..lineup.parts.size {
    if free.holds(part, lineup) {
      is_no_better(part, result, set, tolerance, lineup.differences)
    }
  }

  var best: Size? = none
  var least = tolerance
  var search = lineup.near(Group.of(set.parts, set.spread).members, tolerance)
  loop {
    invariant search.is_among(free)
    invariant if best is some(part) {
      free.holds(part, lineup)
        and plain_distance(set.parts, part, lineup.differences) == least <= tolerance
    } else {
      least == tolerance
    }

    invariant every other in 0..lineup.parts.size {
      if free.holds(other, lineup) {
        search.will_give(other, lineup)
          or is_no_better(other, best, set, tolerance, lineup.differences)
      }
    }

    part = search.next(lineup, free) else break
    distance = distance_within(least, set.parts, part, lineup.differences) else continue
    if best is some(other) and distance == least and other < part { continue }
    (best, least) = (Size(part), distance)
  }

  best
}

// Returns a part's worst difference from any of a set's, or none if that's over the limit. With a
// loose tolerance every part is near, but the first difference rules most of them out.
inline fn distance_within(limit: Int, parts: [Size], part: Part, all: Differences) -> Int? {
  proved require parts.size > 0, limit >= 0
  claim (result is none) == (plain_distance(parts, part, all) > limit)
  claim if result is some(distance) { distance == plain_distance(parts, part, all) }

  var worst = 0
  for own in parts {
    invariant worst <= limit

    worst = max(worst, all.between(Part(own), part))
    if worst > limit { return none }
  }

  worst
}
