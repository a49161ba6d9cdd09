// Finds the closest pairs and quartets among the parts that are still spare.
part proofs/groups

import parallel
import ./circuit { Kind }
import ./differences { Differences, Members, Part }
import ./drift { Curve }
import ./lineup { Lineup, PartSet }
import ./plain { are_matched, fits_a_set }

// One thread searches from this many seeds at a time.
const seeds_per_job = 128

// Parts that could be a set, and the worst difference between two of them.
pub data Group { members: Members, spread: u32 }

// Each part of a pair is a member twice.
pub fn Group.of(parts: [Size], spread: Int) -> Group {
  var members = [Part(0); 4]
  for slot in 0..4 { members[slot] = Part(parts[slot * parts.size / 4]) }
  Group { members, spread: u32(spread) }
}

pub fn Group.parts(self) -> List<Size> {
  [a, b, c, d] = @members
  if a == b { [a, c] } else { [a, b, c, d] }
}

// Returns up to `count` groups that share no part. Each is the closest that's left after those
// before it, or of those the one with the first part, and none has a spread over `limit`.
//
// A short search is much cheaper than a long one, so this starts a little beyond `likely_spread`,
// which doesn't affect the result, and goes farther until it has enough.
pub fn closest_groups(
  lineup: Lineup,
  kind: Kind,
  limit: Int,
  count: Int,
  take spares: PartSet,
  likely_spread: Int = 0,
) -> List<Group> {
  var groups = List<Group>(), nearby = Nearby {}
  var searched = -1, reach = likely_spread + likely_spread / 4
  while groups.size < count and spares.size >= kind.parts and searched < limit {
    searched = if spares.size <= seeds_per_job { limit } else { min(reach, limit) }
    had = groups.size
    var queue = Heap.of(groups_by_first_part(lineup, kind, searched, spares), is_closer)

    // Taking parts can only widen a seed's best group, so one that's stale is redone when it comes
    // up.
    while groups.size < count and queue.pop(is_closer) is some(group) {
      seed = group.members[0]
      if not spares.has(seed, lineup) { continue }
      if group.members.all(part => spares.has(part, lineup)) {
        for part in group.members { spares.put(part, false, lineup) }
        groups.push(group)
      } else if nearby.closest_group(lineup, seed, kind, searched, spares, seed) is some(next) {
        queue.push(next, is_closer)
      }
    }

    reach += 1 + if groups.size == had { reach } else { reach / 4 }
  }

  groups
}

fn is_closer(a: Group, b: Group) -> Bool {
  sort_key(a.spread, a.members[0]) < sort_key(b.spread, b.members[0])
}

fn sort_key(difference: u32, part: Part) -> u64 { (u64(difference) << 32) | part }

// Returns the closest group that each spare part makes with later ones.
fn groups_by_first_part(lineup: Lineup, kind: Kind, limit: Int, spares: PartSet) -> List<Group> {
  seeds = spares.list(lineup)
  parallel
    .filled_by(seeds.size.ceil_div(seeds_per_job), job => {
      var nearby = Nearby {}
      seeds.chunk_up_to(job, seeds_per_job).filter_map(seed => {
        nearby.closest_group(lineup, seed, kind, limit, spares, seed)
      })
    })
    .flatten()
}

// Scratch space, with the sort key of each spare part that's near the latest seed.
pub data Nearby { keys: List<u64> = [] }

// Returns the closest group of `seed`, which comes first in it, and spare parts from `first` on.
pub simd fn Nearby.closest_group(
  edit self,
  lineup: Lineup,
  seed: Part,
  kind: Kind,
  limit: Int,
  spares: PartSet,
  first: Part = 0,
) -> Group? {
  // It finds a group if there is one.
  claim if result is none {
    not fits_a_set(
      seed,
      kind,
      limit,
      lineup.differences.curves,
      part => part >= first and spares.holds(part, lineup),
    )
  }

  if lineup.nearest[seed] > limit { return none }

  @gather(lineup, seed, limit, spares, first)
  spec gathered = @keys
  if @keys.size < kind.parts - 1 { return none }
  match kind {
    :pair => {
      key = try @keys.min()
      Group { members: [seed, seed, Part.wrap(key), Part.wrap(key)], spread: u32(key >> 32) }
    }
    :quartet => {
      @keys.sort()
      prove every part in 0..lineup.parts.size {
        if has_key(gathered, part) { has_key(@keys, part) }
      }

      closest_quartet(seed, @keys, limit, lineup.differences)
    }
  }
}

inline fn Nearby.gather(
  edit self,
  lineup: Lineup,
  seed: Part,
  limit: Int,
  spares: PartSet,
  first: Part,
) {
  claim every key in @keys { key >> 32 <= limit }
  claim every part in first..lineup.parts.size {
    if spares.holds(part, lineup) and are_matched(seed, part, limit, lineup.differences.curves) {
      has_key(@keys, part)
    }
  }

  @keys.clear()
  var search = lineup.near([seed; 4], limit)
  loop {
    invariant every key in @keys { key >> 32 <= limit }
    invariant every other in first..lineup.parts.size {
      if spares.holds(other, lineup)
          and are_matched(seed, other, limit, lineup.differences.curves) {
        has_key(@keys, other) or search.will_give(other, lineup)
      }
    }

    part = search.next(lineup, spares) else break
    if part < first or part == seed { continue }
    difference = lineup.differences.between(seed, part)
    if difference <= limit { @keys.push(sort_key(difference, part)) }
  }
}

// Tries each neighbor in turn as the member that's farthest from the seed. No quartet is closer
// than that member is, so the search ends as soon as it's too far to beat the best so far.
inline fn closest_quartet(seed: Part, keys: [u64], limit: Int, differences: Differences) -> Group? {
  proved require every key in keys { key >> 32 <= limit }
  claim if result is none {
    not fits_a_set(seed, :quartet, limit, differences.curves, part => has_key(keys, part))
  }

  var best: Group? = none
  var bound = limit
  for last in 2..keys.size {
    invariant if best is none {
      bound == limit and every k in 0..last {
        every j in 0..k { is_ruled_out(seed, keys, j, k, limit, differences) }
      }
    }

    (farthest, distance) = (Part.wrap(keys[last]), u32(keys[last] >> 32))
    if distance > bound { break }

    for middle in 1..last {
      invariant if best is none {
        bound == limit and every k in 0..last {
          every j in 0..k { is_ruled_out(seed, keys, j, k, limit, differences) }
        }
      }

      invariant if best is none {
        every j in 0..middle { is_ruled_out(seed, keys, j, last, limit, differences) }
      }

      third = Part.wrap(keys[middle])
      trio_spread = max(distance, differences.between(farthest, third))
      for at, key in keys[..middle] {
        invariant if best is none {
          bound == limit and every k in 0..last {
            every j in 0..k { is_ruled_out(seed, keys, j, k, limit, differences) }
          }
        }

        invariant if best is none {
          every j in 0..middle { is_ruled_out(seed, keys, j, last, limit, differences) }
        }

        invariant if best is none {
          every i in 0..at {
            not is_quartet(seed, keys, i, middle, last, limit, differences)
          }
        }

        if trio_spread > bound { break }
        members = [seed, Part.wrap(key), third, farthest]
        spread = differences.spread(members)
        if spread <= bound { (best, bound) = (Group { members, spread }, Int(spread) - 1) }
      }
    }
  }

  proof if best is none { one_order_is_enough(seed, keys, limit, differences) }
  best
}
