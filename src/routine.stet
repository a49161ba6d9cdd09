// Makes a walk's routine tries.
//
// When few parts are spare, nearly every try draws a part that's in a set, and a neighbor that's in
// one too. Such tries all take the same number of draws, and leave the same parts spare, so a run
// of them can be drawn before any is made.
import masks
import cpu/simd
import cpu/simd512
import ./differences { Part }
import ./draft { Draft, no_set }
import ./draws { Draws, is_sure, scale }
import ./lineup { Lineup }
import ./neighbors { Neighbors, Span }

// How many more times a part is drawn in the hope of a spare one.
pub const draws_for_a_spare = 16

// After those, a routine try draws a part, its neighbor, and a member of the neighbor's set.
pub const routine_draws = draws_for_a_spare + 3

const lanes = 16

// A neighbor takes about this many tries to come from memory.
const lookahead = 32

// Scratch space, with an item for each try. `picks` has indexes in the lists of neighbors.
pub data Routine { parts: List<Part> = [], picks: List<Int> = [], slots: List<u32> = [] }

// Makes up to `count` tries, none of whose draws picks a spare part. It stops before one that isn't
// routine for another reason, and returns how many it made.
pub fn Routine.make_tries(
  edit self,
  edit draft: Draft,
  count: Size,
  draws: Draws,
  lineup: Lineup,
  neighbors: Neighbors,
) -> Size {
  room = count.round_up(lanes) + lookahead
  @parts.grow_to(room, 0)
  @picks.grow_to(room, 0)
  @slots.grow_to(room, 0)
  drawn = @draw_tries(count, draws, neighbors)
  make(@parts[..drawn], @picks[..drawn + lookahead], @slots[..drawn], edit draft, lineup, neighbors)
}

simd fn Routine.draw_tries(edit self, count: Size, draws: Draws, neighbors: Neighbors) -> Size {
  simd.enable_gathers()
  simd512.enable()
  for done in 0..count by lanes {
    first = u32(done * routine_draws + draws_for_a_spare)
    var parts = [Part(0); lanes], counts = [u32(0); lanes], slots = [u32(0); lanes]
    var spans = [Span(0, 0); lanes], picks = [0; lanes]
    var rough = [[draws.peek(0); lanes]; 3]
    for draw in 0..3 {
      for k in 0..lanes {
        rough[draw][k] = draws.peek(first +% u32(k * routine_draws + draw))
      }
    }

    for k in 0..lanes { parts[k] = scale(rough[0][k], draws.parts) }
    for k in 0..lanes { spans[k] = neighbors.spans[parts[k]] }
    for k in 0..lanes { counts[k] = spans[k].count() }
    for k in 0..lanes { picks[k] = spans[k].start() + scale(rough[1][k], counts[k]) }
    for k in 0..lanes { slots[k] = scale(rough[2][k], 4) }

    @parts[done..][..lanes].copy_from(parts)
    @picks[done..][..lanes].copy_from(picks)
    @slots[done..][..lanes].copy_from(slots)
    if done < lookahead {
      for pick in @picks[done..][..lanes] { neighbors.prefetch(pick) }
    }

    unsure = ~masks.bitmask_x16(
      k => is_sure(rough[0][k], draws.parts)
        & is_sure(rough[1][k], counts[k])
        & is_sure(rough[2][k], 4)
    )
    if unsure != 0 { return min(count, done + unsure.trailing_zeros()) }
  }

  count
}

simd fn make(
  parts: [Part],
  picks: [Int],
  slots: [u32],
  edit draft: Draft,
  lineup: Lineup,
  neighbors: Neighbors,
) -> Size {
  require picks.size == parts.size + lookahead, slots.size == parts.size

  for at, part in parts {
    neighbors.prefetch(picks[at + lookahead])
    set = draft.set_of[neighbors.at(picks[at])]
    if set == no_set { return at }

    (ours, theirs, slot) = (draft.sets[draft.set_of[part]], draft.sets[set], slots[at] % 4)
    (joining, leaving) = (lineup.ends[part], theirs.ends[slot])
    if theirs.may_trade(leaving, joining, theirs.tolerance)
        & ours.may_trade(joining, leaving, ours.tolerance) {
      _ = draft.try_swap(part, theirs.group.members[slot], lineup)
    }
  }

  parts.size
}
