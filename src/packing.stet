// Counts the most sets that a small cluster of parts can make, by trying every way to divide it.
part proofs/packing

import ./arrangement { Arrangement, sets_in }
import ./circuit { Kind }
import ./differences { Differences, Part }
import ./lineup { Lineup }

// An exact count is given up while it has still cost much less than a walk would.
const steps_per_part = 200

// A cluster with a bit for each part. `known` has the most sets that some of them can make.
type Packing {
  kind: Kind,
  matches: List<u64>,
  known: Map<u64, Int> = Map(),
  steps_left: Int,
  rival: ProofOnly<Arrangement>,
}
  claim every a, bits in @matches {
    every b in 0..64 {
      if @rival.joins(a, b) { has_bit(bits, b) }
    }
  }
  claim every free, count in @known { count >= worth(free, @kind, @rival) }

// Returns none if there are too many ways.
pub fn exact_most(
  kind: Kind,
  limit: Int,
  cluster: [Part],
  lineup: Lineup,
  rival: ProofOnly<Arrangement>,
) -> Int? {
  proved require rival.is_within(limit, lineup.differences)
  claim if result is some(most) {
    most >= rival.worth(kind, set => cluster.count(part => rival.label(part) == set))
  }

  if cluster.size < kind.parts or cluster.size > 64 { return none }

  // In this order, a choice only affects the next few parts, so the same remainders keep coming up.
  parts = cluster.sorted_by(part => lineup.places[part])
  matches = parts.map(part => matches_of(part, parts, limit, lineup.differences))
  everyone = u64.max_value() >> (64 - parts.size)

  spec local = Arrangement { set_of: parts.map(part => rival.label(part)), sets: rival.sets }
  prove every set in 0..rival.sets {
    tally(set, everyone, local) == cluster.count(part => rival.label(part) == set)
  } by {
    tally_of_all(set, everyone, local)
  }

  var packing = Packing {
    kind,
    matches,
    steps_left: steps_per_part * parts.size,
    rival: proof_only(local),
  }

  packing.most(everyone)
}

fn matches_of(part: Part, others: [Part], limit: Int, differences: Differences) -> u64 {
  claim every at, other in others {
    part < differences.parts
      and other < differences.parts
      and has_bit(result, at) == (differences.plain(part, other) <= limit)
  }

  var bits: u64 = 0
  for at, other in others {
    if differences.between(part, other) <= limit { bits |= u64(1) << at }
  }

  bits
}

fn Packing.most(edit self, free: u64) -> Int? {
  claim @kind == old @kind and @rival == old @rival
  claim if result is some(most) { most >= worth(free, @kind, @rival) }

  proof no_bits_no_worth(@kind, @rival)
  if free == 0 { return 0 }
  if @known.get(free) is some(count) { return count }

  (first, rest) = split_first(free)
  proof one_bit_less(free, rest, first, @kind, @rival)
  proof matches_keep_the_set(self, rest, first)
  with_first = try @most_with(@kind.parts - 1, rest & @matches[first], rest)
  most = max(with_first, try @most(rest))
  @known[free] = most
  most
}

// The same, where a set has been started, and `needs` that many more of the `candidates`.
fn Packing.most_with(edit self, needs: Size, candidates: u64, free: u64) -> Int? {
  proved require every k in 0..64 {
    if has_bit(candidates, k) { has_bit(free, k) }
  }

  claim @kind == old @kind and @rival == old @rival
  claim if result is some(most) {
    every set in 0..@rival.sets {
      tally(set, candidates, @rival) < needs
        or most > worth_without(needs, set, free, @kind, @rival)
    }
  }

  @steps_left -= 1
  if @steps_left < 0 { return none }
  if needs == 0 { return 1 + try @most(free) }

  var most = 0, left = candidates
  while left != 0 {
    invariant every k in 0..64 {
      if has_bit(left, k) { has_bit(free, k) }
    }

    invariant every set in 0..@rival.sets {
      tally(set, candidates, @rival) < needs
        or tally(set, left, @rival) >= needs
        or most > worth_without(needs, set, free, @kind, @rival)
    }

    (at, rest) = split_first(left)
    others = free ^ (u64(1) << at)
    proof one_bit_less(left, rest, at, @kind, @rival)
    proof one_bit_less(free, others, at, @kind, @rival)
    proof matches_keep_the_set(self, rest, at)
    most = max(most, try @most_with(needs - 1, rest & @matches[at], others))
    left = rest
  }

  proof no_bits_no_worth(@kind, @rival)
  most
}

inline fn split_first(bits: u64) -> (Size, u64) {
  require bits != 0
  claim has_bit(bits, result.0)
    and every k in 0..64 { has_bit(result.1, k) == (has_bit(bits, k) and k != result.0) }

  (bits.trailing_zeros(), bits & (bits - 1))
}
