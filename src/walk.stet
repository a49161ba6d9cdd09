// Makes random swaps that keep every set within its tolerance, until the spare parts meet.
//
// A set that's in the way may be too tight to swap with anything. So a walk that's stuck also has
// sets trade circuits, which lends that set a looser tolerance.
import random { Rng }
import ./circuit { Circuit }
import ./differences { Members, Part }
import ./draft { Draft, no_set }
import ./draws { Draws }
import ./groups { Group, Nearby }
import ./lineup { Lineup }
import ./neighbors { Neighbors }
import ./routine { Routine, draws_for_a_spare, routine_draws }

// A walk gives up after `patience` tries for each part in the batch have found no new set.
pub const full_patience = 1000

// After this many without a new set, it makes a round of trades, and another after each interval.
const tries_before_trades = 250
const trade_interval = 2

const trade_seed = 2

// How many tries it makes at a time, for each part.
const stride = 50

// With more spares than this, looking ahead for each one's draws costs more than it saves.
const most_to_watch = 64

// `draft` is as it was when the latest set was added, and `trial` has the swaps since then.
pub type Walk {
  pub readonly draft: Draft,
  trial: Draft,
  circuit: Size,
  pub readonly wanted: Circuit,
  missing: Int,
  patience: Int,
  tries: Int = 0,
  last_try: Int,
  next_trades: Int,
  draws: Draws,
  partners: Rng = random.new(trade_seed),
  routine: Routine = Routine {},
  nearby: Nearby = Nearby {},
}

pub fn Walk.new(draft: Draft, circuit: Size, wanted: Circuit, missing: Int, patience: Int) -> Walk {
  parts = u32(draft.set_of.size)
  Walk {
    draft,
    trial: draft,
    circuit,
    wanted,
    missing,
    patience,
    last_try: patience * parts,
    next_trades: tries_before_trades * parts,
    draws: Draws(parts),
  }
}

pub fn Walk.is_over(self) -> Bool { @missing == 0 or @tries == @last_try }

// Goes on for a while, and returns whether that added any sets.
pub simd fn Walk.advance(edit self, lineup: Lineup, neighbors: Neighbors) -> Bool {
  (was_missing, pause) = (@missing, @tries + stride * lineup.parts.size)
  while @tries < pause and not @is_over() {
    if @tries == @next_trades { @trade_circuits(lineup) }

    var misses = @misses_ahead(lineup)
    if misses >= routine_draws {
      count = min(misses / routine_draws, min(@last_try, @next_trades) - @tries - 1)
      done = @routine.make_tries(edit @trial, count, @draws, lineup, neighbors)
      @draws.skip(done * routine_draws)
      (misses, @tries) = (misses - done * routine_draws, @tries + done)
    }

    @tries += 1
    part = @random_part(min(misses, draws_for_a_spare))
    if @random_move(part, lineup, neighbors) is some(freed) { @add_sets(freed, lineup, neighbors) }
  }

  @missing < was_missing
}

// Offers each set the circuit of a random other one.
fn Walk.trade_circuits(edit self, lineup: Lineup) {
  sets = @trial.sets.size
  for set in 0..sets { @trial.try_trade(set, @partners.below(sets)) }
  @next_trades += trade_interval * lineup.parts.size
}

// Returns a number of coming draws that certainly don't pick a spare part.
inline fn Walk.misses_ahead(edit self, lineup: Lineup) -> Size {
  if @trial.spares.size > min(most_to_watch, lineup.parts.size / routine_draws) { return 0 }
  if not @draws.is_watching() { @draws.watch(@trial.spares.list(lineup)) }
  @draws.misses_ahead(part => @trial.is_spare(part))
}

// Favors spare parts, since only their moves can lead straight to a new set.
inline fn Walk.random_part(edit self, misses: Size) -> Part {
  @draws.skip(misses)
  for _ in misses..draws_for_a_spare {
    part = @draws.below(@draws.parts)
    if @trial.is_spare(part) { return part }
  }

  @draws.below(@draws.parts)
}

// Tries one move between a part and a neighbor. Returns the parts that it frees.
inline fn Walk.random_move(
  edit self,
  part: Part,
  lineup: Lineup,
  neighbors: Neighbors,
) -> Members? {
  span = neighbors.spans[part]
  if span.count() == 0 { return none }

  set = @trial.set_of[neighbors.at(span.start() + @draws.below(span.count()))]
  if set != no_set {
    // The part joins its neighbor's set, in place of any member.
    other = @trial.sets[set].group.members[@draws.below(4)]
    if @trial.try_swap(part, other, lineup) and @trial.is_spare(other) { return [other; 4] }
  } else if @trial.is_spare(part) and not @trial.sets.is_empty() {
    // Two spare parts may stand in for a whole pair, however far off. Four can't for a quartet, or
    // they would have made the set that's wanted.
    index = @draws.below(u32(@trial.sets.size))
    if @trial.sets[index].kind == :quartet { return none }

    var at = span.start()
    while not @trial.is_spare(neighbors.at(at)) { at += 1 }
    members = [part, part, neighbors.at(at), neighbors.at(at)]
    spread = lineup.differences.spread(members)
    if spread <= @trial.sets[index].tolerance {
      return @trial.rebuild(index, Group { members, spread }, lineup)
    }
  }

  none
}

// The spares held no set before a move, so a new one has to use a part that it freed.
fn Walk.add_sets(edit self, freed: Members, lineup: Lineup, neighbors: Neighbors) {
  for slot, part in freed {
    if @missing == 0 or not @trial.is_spare(part) or (slot > 0 and part == freed[slot - 1]) {
      continue
    }

    if @draws.is_watching() { @draws.watch([part]) }
    if neighbors.spans[part].count() < @wanted.kind.parts - 1 { continue }

    group = @nearby.closest_group(lineup, part, @wanted.kind, @wanted.tolerance, @trial.spares)
    @trial.add(@circuit, @wanted, group else continue, lineup)
    @draft = copy @trial
    (@missing, @last_try) = (@missing - 1, @tries + @patience * lineup.parts.size)
    @next_trades = @tries + tries_before_trades * lineup.parts.size
  }
}
