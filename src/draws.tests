import random

test "gives the library's numbers, round after round" {
  n = each(1, 4, 1000, 65_537, 50_000_000, 0xffff_ffff)
  var draws = Draws(9), rng = random.new(1)
  for _ in 0..2 * round_size + 9 { expect draws.below(u32(n)) == rng.below(n) }
}

test "passes over the same draws as the library" {
  n = (1 << 62) + 1  // A quarter of the draws would be biased.
  var draws = Draws(9), rng = random.new(1)
  for _ in 0..round_size { expect draws.exactly_below(u64(n)) == u64(rng.below(n)) }
}

test "looking ahead never passes a draw of a watched part" {
  parts = u32(each(1, 50, 10_000, 3_000_000))
  var draws = Draws(parts), rng = random.new(1)
  picks = List.filled_by(round_size, _ => rng.below(parts))
  expect draws.below(parts) == picks[0]

  targets = [u32(0), parts - 1, u32(picks[stretch]), u32(picks[round_size - 1])]
  draws.watch(targets[..1])
  draws.watch(targets)
  while draws.position < round_size {
    misses = draws.misses_ahead(part => targets.has(part))
    for ahead, pick in picks[draws.position..][..misses] {
      rough = draws.peek(u32(ahead))
      expect scale(rough, parts) == pick or not is_sure(rough, parts)
      expect not targets.has(u32(pick))
    }

    draws.skip(min(misses + 1, round_size - draws.position))
  }
}
