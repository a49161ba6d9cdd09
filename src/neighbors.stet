// Finds the closest pairs and quartets among the parts that are still spare.
import ./build_list { Kind }
import ./differences { Differences }

// `distance` is the worst difference from the part whose list this is in.
pub data Neighbor { part: u32, distance: u32 }

// Parts that could be a set, and the worst difference between two of them.
pub data Group { parts: List<Size>, spread: Int }

// Each part's list has the other parts that are within reach, nearest first.
pub type Neighbors { pub readonly differences: Differences, lists: List<List<Neighbor>> }

// No search finds a group whose spread is more than `reach`.
pub fn Neighbors.new(take differences: Differences, reach: Int) -> Neighbors {
  lists = List.filled_by(differences.parts, part => {
    var list = List<Neighbor>()
    for other, distance in differences.row(part) {
      if distance <= reach and other != part { list.push(Neighbor { part: u32(other), distance }) }
    }

    list.sort_by_int(neighbor => neighbor.distance)
    list
  })

  Neighbors { differences, lists }
}

// Returns the other parts that differ from `part` by no more than `limit`, nearest first.
pub fn Neighbors.within(self, part: Size, limit: Int) -> [Neighbor] {
  @lists[part][..@lists[part].partition_point(neighbor => neighbor.distance <= limit)]
}

// Returns up to `count` groups that share no part. Each is the closest that's left after those
// before it, and none has a spread over `limit`.
pub fn Neighbors.closest_groups(
  self,
  kind: Kind,
  limit: Int,
  count: Int,
  take is_spare: List<Bool>,
) -> List<Group> {
  var groups = List<Group>(), queue = Heap<Group>()
  if count == 0 { return groups }
  for seed, spare in is_spare {
    if spare and @closest_group(seed, kind, limit, is_spare) is some(group) {
      queue.push(group, is_closer)
    }
  }

  // Taking parts can only widen a seed's best group, so one that's stale is redone when it comes
  // up.
  while groups.size < count and queue.pop(is_closer) is some(group) {
    seed = group.parts[0]
    if group.parts.all(part => is_spare[part]) {
      for part in group.parts { is_spare[part] = false }
      groups.push(group)
    } else if is_spare[seed] and @closest_group(seed, kind, limit, is_spare) is some(next) {
      queue.push(next, is_closer)
    }
  }

  groups
}

fn is_closer(a: Group, b: Group) -> Bool { (a.spread, a.parts[0]) < (b.spread, b.parts[0]) }

// Returns the closest group of `seed`, which comes first in it, and other parts that are spare.
pub fn Neighbors.closest_group(
  self,
  seed: Size,
  kind: Kind,
  limit: Int,
  is_spare: [Bool],
) -> Group? {
  match kind {
    :pair => @closest_pair(seed, limit, is_spare)
    :quartet => @closest_quartet(seed, limit, is_spare)
  }
}

fn Neighbors.closest_pair(self, seed: Size, limit: Int, is_spare: [Bool]) -> Group? {
  for neighbor in @lists[seed] {
    if neighbor.distance > limit { break }
    if is_spare[neighbor.part] {
      return Group { parts: [seed, neighbor.part], spread: neighbor.distance }
    }
  }

  none
}

// Tries each neighbor in turn as the member that's farthest from the seed. No quartet is closer
// than that member is, so the search ends as soon as it's too far to beat the best so far.
fn Neighbors.closest_quartet(self, seed: Size, limit: Int, is_spare: [Bool]) -> Group? {
  var best: Group? = none
  var bound = limit, nearer = List<Size>()
  for farthest in @lists[seed] {
    if farthest.distance > bound { break }
    if not is_spare[farthest.part] { continue }

    from_farthest = @differences.row(farthest.part)
    for at, third in nearer {
      trio_spread = max(farthest.distance, from_farthest[third])
      if trio_spread > bound { continue }

      from_third = @differences.row(third)
      for second in nearer[..at] {
        spread = Int(max(trio_spread, max(from_farthest[second], from_third[second])))
        if spread <= bound {
          best = Group { parts: [seed, second, third, farthest.part], spread }
          bound = spread - 1
        }
      }
    }

    nearer.push(farthest.part)
  }

  best
}
