// Chooses a spare part for each set's bag, which can replace any one of the set's own.
import ./advice { Suggestion }
import ./build_list { Circuit }
import ./differences { Differences, Members, Part }
import ./drift { Curve }
import ./groups { Group }
import ./lineup { Lineup, PartSet }
import ./plain { are_matched }
import ./plan { MatchedSet, keep_the_rules }
import ./shortage { spare_parts }

// Each set's standby, if it has one, in the order of the plan's sets.
pub type Standbys = List<Size?>

// `serving_order` has the circuits' indexes. The sets choose in that order, and then in their own.
pub fn choose(
  sets: [MatchedSet],
  circuits: [Circuit],
  serving_order: [Size],
  suggestions: [Suggestion],
  lineup: Lineup,
) -> Standbys {
  proved require keep_the_rules(sets, circuits, lineup.differences.curves)

  var free = spare_parts(sets, lineup)
  for suggestion in suggestions { free.put(Part(suggestion.part), false, lineup) }

  var standbys: Standbys = List.filled(sets.size, none)
  for index in turns(sets, serving_order) {
    set = sets[index]
    part = closest(set, circuits[set.circuit].tolerance, free, lineup) else continue
    free.put(part, false, lineup)
    standbys[index] = Size(part)
  }

  standbys
}

// Returns the sets' indexes, in the order that they choose.
fn turns(sets: [MatchedSet], serving_order: [Size]) -> List<Size> {
  ranks = sets.map(set => serving_order.find(set.circuit) else panic("every circuit is served"))
  List.filled_by(sets.size, index => Size(index)).sorted_by(index => ranks[index])
}

// Parts are numbered in tray order, so the lowest number wins a tie.
simd fn closest(set: MatchedSet, tolerance: Int, free: PartSet, lineup: Lineup) -> Part? {
  members = Group.of(set.parts, set.spread).members
  var best: Part? = none
  var least = tolerance
  var search = lineup.near(members, tolerance)
  while search.next(lineup, free) is some(part) {
    // With a loose tolerance every part is near, but one difference rules most of them out.
    if lineup.differences.between(members[0], part) > least { continue }
    distance = distance_from(members, part, lineup.differences)
    if distance < least or (distance == least and not (best is some(other) and other < part)) {
      (best, least) = (part, distance)
    }
  }

  best
}

// This can be less than the spread of all five, as when the part lies between the members.
inline fn distance_from(members: Members, part: Part, differences: Differences) -> Int {
  var worst = 0
  for member in members { worst = max(worst, differences.between(member, part)) }
  worst
}
