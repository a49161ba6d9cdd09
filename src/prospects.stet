// Says how many more sets any amount of swapping could make, so that a hopeless search is skipped.
// The answer may be too high, which only costs time, but it's never too low.
part proofs/prospects

import ./arrangement { Arrangement, sets_in }
import ./circuit { Circuit, Kind }
import ./differences { Part }
import ./draft { Draft }
import ./groups { Nearby }
import ./lineup { Lineup, PartSet }
import ./packing { exact_most }
import ./plain { are_matched, fits_a_set }

// The kind and the tolerance of each set that the draft has, and then of any number of wanted ones.
spec fn terms_of(set: Int, draft: Draft, wanted: Circuit) -> (Kind, Int) {
  if draft.sets.get(set) is some(made) {
    (made.kind, made.tolerance)
  } else {
    (wanted.kind, wanted.tolerance)
  }
}

// Each of the rival's sets is whole and within its tolerance, whichever parts it uses.
spec fn is_fair(rival: Arrangement, draft: Draft, wanted: Circuit, lineup: Lineup) -> Bool {
  every set in 0..rival.sets {
    (kind, tolerance) = terms_of(set, draft, wanted)
    members = rival.members(set, lineup.parts.size)
    members.size == kind.parts and every a in members {
      every b in members { lineup.differences.plain(a, b) <= tolerance }
    }
  }
}

// `rival` is only for the claim, which is proved for every value of it.
pub fn most_new_sets(
  draft: Draft,
  wanted: Circuit,
  lineup: Lineup,
  rival: ProofOnly<Arrangement> = no_rival(),
) -> Int {
  require draft.sets.all(set => set.tolerance <= wanted.tolerance)

  // No arrangement that still serves the draft's circuits has more new sets.
  spec is_rival = rival.sets >= draft.sets.size and is_fair(rival, draft, wanted, lineup)
  claim if is_rival { result >= rival.sets - draft.sets.size }

  fair: ProofOnly<Arrangement> = proof_only(if is_rival { rival } else { Arrangement {} })
  proof fair_is_within(fair, draft, wanted, lineup)

  // A quartet is also two pairs.
  quartets_made = draft.sets.count(set => set.kind == :quartet)
  pairs_made = draft.sets.size + quartets_made
  limit = wanted.tolerance
  if wanted.kind == :pair {
    everyone = lineup.all_parts()
    proof if is_rival { worth_in_pairs(everyone, fair, draft, wanted, lineup) }
    return most_sets(:pair, limit, everyone, lineup, fair) - pairs_made
  }

  pair_limit = loosest_pair(draft)
  (in_a_quartet, in_any_set) = usable_parts(limit, pair_limit, lineup)
  prove every part in 0..lineup.parts.size {
    if fair.joins(part, part) {
      in_any_set.holds(part, lineup)
        and (terms_of(fair.label(part), draft, wanted).0 == :pair
          or in_a_quartet.holds(part, lineup))
    }
  } by {
    member_fits(
      part,
      if terms_of(fair.label(part), draft, wanted).0 == :pair { pair_limit } else { limit },
      fair,
      draft,
      wanted,
      lineup,
    )
  }

  proof if is_rival { worth_in_quartets(in_a_quartet, fair, draft, wanted, lineup) }

  min(
    (most_sets(:pair, limit, in_any_set, lineup, fair) - pairs_made) / 2,
    most_sets(:quartet, limit, in_a_quartet, lineup, fair) - quartets_made,
  )
}

fn no_rival() -> ProofOnly<Arrangement> { proof_only(Arrangement {}) }

fn loosest_pair(draft: Draft) -> Int {
  claim every set in draft.sets { set.kind == :quartet or set.tolerance <= result }

  draft.sets.map(set => if set.kind == :pair { Int(set.tolerance) } else { -1 }).max() else -1
}

// Returns the parts that could be in a quartet, and those that could be in either kind of set.
fn usable_parts(limit: Int, pair_limit: Int, lineup: Lineup) -> (PartSet, PartSet) {
  claim every part in 0..lineup.parts.size {
    keeps(result.0, part, :quartet, limit, lineup)
      and keeps(result.1, part, :quartet, limit, lineup)
      and keeps(result.1, part, :pair, pair_limit, lineup)
  }

  everyone = lineup.all_parts()
  var in_a_quartet = lineup.no_parts(), in_any_set = lineup.no_parts(), nearby = Nearby {}
  for place, part in lineup.parts {
    invariant every done in 0..lineup.parts.size {
      if lineup.places[done] < place {
        keeps(in_a_quartet, done, :quartet, limit, lineup)
          and keeps(in_any_set, done, :quartet, limit, lineup)
          and keeps(in_any_set, done, :pair, pair_limit, lineup)
      }
    }

    fits_a_quartet = fits_with_next_three(part, limit, lineup)
      or nearby.closest_group(lineup, part, :quartet, limit, everyone) is not none
    in_a_quartet.put(part, fits_a_quartet, lineup)
    in_any_set.put(part, fits_a_quartet or lineup.nearest[part] <= pair_limit, lineup)
  }

  (in_a_quartet, in_any_set)
}

// A quick test, which nearly always passes at the loose tolerances where a search is slow.
fn fits_with_next_three(part: Part, limit: Int, lineup: Lineup) -> Bool {
  [a, b, c, d, ..] = lineup.parts[lineup.places[part]..] else return false
  lineup.differences.spread([a, b, c, d]) <= limit
}

// No set can span two clusters, so what one has left over is lost.
fn most_sets(
  kind: Kind,
  limit: Int,
  take among: PartSet,
  lineup: Lineup,
  rival: ProofOnly<Arrangement>,
) -> Int {
  proved require rival.is_within(limit, lineup.differences)
  claim result >= worth(among, kind, rival, lineup)

  spec whole = worth(among, kind, rival, lineup)
  var most = 0, cluster = List<Part>()
  for place, part in lineup.parts {
    invariant most + worth(among, kind, rival, lineup) >= whole
    invariant every other in 0..lineup.parts.size {
      if among.holds(other, lineup) { lineup.places[other] >= place }
    }

    if not among.has(part, lineup) { continue }
    spec before = among
    take_cluster(part, limit, edit among, edit cluster, lineup)
    proof cluster_takes_its_worth(cluster, before, among, kind, limit, rival, lineup)
    proof worth_is_limited(cluster, kind, rival)
    most += exact_most(kind, limit, cluster, lineup, rival) else (cluster.size / kind.parts)
  }

  proof no_parts_no_worth(among, kind, rival, lineup)
  most
}

// Moves the parts that steps of at most `limit` can reach from `first` out of `among`, to
// `cluster`.
simd fn take_cluster(
  first: Part,
  limit: Int,
  edit among: PartSet,
  edit cluster: List<Part>,
  lineup: Lineup,
) {
  claim cluster.has(first) and is_taken_from(cluster, old among, among, lineup)
  claim every part in cluster { is_cut_off(part, among, limit, lineup) }

  cluster.clear()
  cluster.push(first)
  among.put(first, false, lineup)

  var next: Size = 0
  while next < cluster.size and not among.is_empty(lineup) {
    // Nothing that's left is near a part that has had its turn.
    invariant next <= cluster.size
      and every done in cluster[..next] { is_cut_off(done, among, limit, lineup) }

    take_near(cluster[next], limit, edit among, edit cluster, lineup)
    next += 1
  }
}

inline fn take_near(
  part: Part,
  limit: Int,
  edit among: PartSet,
  edit cluster: List<Part>,
  lineup: Lineup,
) {
  claim (old cluster).is_prefix_of(cluster)
    and is_taken_from(cluster[old cluster.size..], old among, among, lineup)
  claim is_cut_off(part, among, limit, lineup)

  var search = lineup.near([part; 4], limit)
  loop {
    invariant (old cluster).is_prefix_of(cluster)
      and is_taken_from(cluster[old cluster.size..], old among, among, lineup)
    invariant every left in 0..lineup.parts.size {
      if among.holds(left, lineup) and lineup.differences.plain(part, left) <= limit {
        search.will_give(left, lineup)
      }
    }

    other = search.next(lineup, among) else break
    if lineup.differences.between(part, other) <= limit {
      cluster.push(other)
      among.put(other, false, lineup)
    }
  }
}
