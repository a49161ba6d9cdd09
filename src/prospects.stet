// Says how many more sets any amount of swapping could make, so that a hopeless search is skipped.
// The answer may be too high, which only costs time, but it's never too low.
import ./arrangement { Arrangement }
import ./build_list { Circuit, Kind }
import ./differences { Part }
import ./draft { Draft }
import ./groups { Nearby }
import ./lineup { Lineup, PartSet }
import ./packing { exact_most }

pub fn most_new_sets(draft: Draft, wanted: Circuit, lineup: Lineup) -> Int {
  require draft.sets.all(set => set.tolerance <= wanted.tolerance)

  // A quartet is also two pairs.
  pairs_made = (lineup.parts.size - draft.spares.size) / 2
  (everyone, limit) = (lineup.all_parts(), wanted.tolerance)
  if wanted.kind == :pair {
    return most_sets(:pair, limit, everyone, lineup) - pairs_made
  }

  pairs = draft.sets.filter(set => set.kind == :pair)
  pair_limit = pairs.map(set => Int(set.tolerance)).max() else -1
  var in_a_quartet = lineup.no_parts(), in_any_set = lineup.no_parts(), nearby = Nearby {}
  for part in lineup.parts {
    fits_a_quartet = fits_with_next_three(part, limit, lineup)
      or nearby.closest_group(lineup, part, :quartet, limit, everyone) is not none
    in_a_quartet.put(part, fits_a_quartet, lineup)
    in_any_set.put(part, fits_a_quartet or lineup.nearest[part] <= pair_limit, lineup)
  }

  min(
    (most_sets(:pair, limit, in_any_set, lineup) - pairs_made) / 2,
    most_sets(:quartet, limit, in_a_quartet, lineup) - (draft.sets.size - pairs.size),
  )
}

// A quick test, which nearly always passes at the loose tolerances where a search is slow.
fn fits_with_next_three(part: Part, limit: Int, lineup: Lineup) -> Bool {
  [a, b, c, d, ..] = lineup.parts[lineup.places[part]..] else return false
  lineup.differences.spread([a, b, c, d]) <= limit
}

// No set can span two clusters, so what one has left over is lost.
fn most_sets(kind: Kind, limit: Int, take among: PartSet, lineup: Lineup) -> Int {
  var most = 0, cluster = List<Part>()
  for part in lineup.parts {
    if not among.has(part, lineup) { continue }
    take_cluster(part, limit, edit among, edit cluster, lineup)
    most += exact_most(kind, limit, cluster, lineup, proof_only(Arrangement {}))
      else (cluster.size / kind.parts)
  }

  most
}

// Moves the parts that steps of at most `limit` can reach from `first` out of `among`, to
// `cluster`.
simd fn take_cluster(
  first: Part,
  limit: Int,
  edit among: PartSet,
  edit cluster: List<Part>,
  lineup: Lineup,
) {
  cluster.clear()
  cluster.push(first)
  among.put(first, false, lineup)

  var next: Size = 0
  while next < cluster.size and among.size > 0 {
    (part, known) = (cluster[next], cluster.size)
    lineup.each_near([part; 4], limit, among, other => {
      if lineup.differences.between(part, other) <= limit { cluster.push(other) }
    })

    for found in cluster[known..] { among.put(found, false, lineup) }
    next += 1
  }
}
