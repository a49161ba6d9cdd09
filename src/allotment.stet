// Decides how many units of each instrument a batch makes, and finds their sets.
//
// A circuit list has the last word on whether an instrument is short. But one that's nearly too
// long for its batch takes seconds, so units are first added to the sets that have been found so
// far.
import ./circuit { Circuit, parts_needed }
import ./drift { Curve }
import ./kits { Kits }
import ./lineup { Lineup }
import ./matching
import ./orders { Order }
import ./plan { MatchedSet }
import ./shortage { spare_parts }
import ./walk { full_patience }

// The longest steps in which units are added would use up the batch in about this many.
const steps_per_batch = 128

// One unit of an instrument, tried as the circuit list `circuits` on the spare parts. `missing` has
// each circuit's shortage, in sets.
pub data Trial {
  instrument: Size,
  circuits: List<Circuit>,
  sets: List<MatchedSet>,
  missing: List<Int>,
}

// There's a trial for each instrument that's short, in order. Their sets aren't picked.
pub data Allotment { kits: Kits, trials: List<Trial> }

// `made` has each instrument's number of units, and `sets` has just what those need. `maximal` has
// numbers of units for the first few instruments, where a circuit list can't add one to the last.
data Progress { made: List<Size>, sets: List<MatchedSet> = [], maximal: Set<List<Size>> = Set() }

pub fn divide(curves: [Curve], order: Order, lineup: Lineup) -> Allotment {
  proved require lineup.differences.curves == curves
  claim result.kits.fulfill(order, curves)

  // An instrument is only short if a circuit list can't make one more of it.
  claim every instrument, missing in result.kits.missing {
    missing == 0 or is_maximal(result.kits.made()[..=instrument], order, curves, lineup)
  }

  // Just the short instruments have trials, and each of those lacks something.
  claim every instrument, missing in result.kits.missing {
    (missing > 0) == result.trials.any(trial => trial.instrument == instrument)
  }

  claim every trial in result.trials { trial.missing.any(count => count > 0) }

  var progress = Progress { made: order.instruments.map(_ => Size(0)) }

  // The search can miss a shorter list and yet fill a longer one, so the whole order goes first.
  if sets_from_scratch(order.units(), order, curves, lineup) is some(sets) {
    progress = Progress { made: order.units(), sets }
  }

  // Each round gains a unit for an instrument at no cost to an earlier one, so the rounds run out.
  loop {
    for instrument in 0..order.instruments.size {
      invariant progress.is_sound(order, curves, lineup)
      invariant every earlier in 0..instrument {
        not progress.is_short(earlier, order) or progress.maximal.has(progress.made[..=earlier])
      }

      progress.serve(instrument, order, curves, lineup)
    }

    // A circuit list gives the tightest circuits the first choice of parts, so its sets are closer.
    made = copy progress.made
    if sets_from_scratch(made, order, curves, lineup) is some(sets) { progress.sets = sets }

    trials = progress.use_up_spares(order, curves, lineup)
    if progress.made == made {
      checked = kits.certify(kits.deal(progress.sets, made, order), order, curves)
        else panic("the search proposed kits that break a rule")
      return Allotment { kits: checked, trials }
    }
  }
}

// A circuit list for one more unit needs more parts than there are, or is short.
spec fn is_maximal(made: [Size], order: Order, curves: [Curve], lineup: Lineup) -> Bool {
  circuits = order.circuits_for(one_more(made, order))
  parts_needed(circuits) > curves.size
    or (lineup.differences.curves == curves
      and matching.divide(curves, circuits, lineup).missing.any(count => count > 0))
}

spec fn Progress.is_sound(self, order: Order, curves: [Curve], lineup: Lineup) -> Bool {
  @made.size == order.instruments.size
    and every units in @maximal { is_maximal(units, order, curves, lineup) }
}

fn Progress.is_short(self, instrument: Size, order: Order) -> Bool {
  @made[instrument] < order.instruments[instrument].units
}

// Adds units until a circuit list can't make one more. If one can, the later instruments lose
// theirs.
fn Progress.serve(edit self, instrument: Size, order: Order, curves: [Curve], lineup: Lineup) {
  proved require lineup.differences.curves == curves
  proved require @is_sound(order, curves, lineup), instrument < @made.size
  claim @is_sound(order, curves, lineup)
  claim @maximal.has_all(old @maximal) and @made[..instrument] == (old @made)[..instrument]
  claim not @is_short(instrument, order) or @maximal.has(@made[..=instrument])

  while not @maximal.has(@made[..=instrument]) {
    @grow(instrument, order, lineup)
    if not @is_short(instrument, order) { return }

    goal = one_more(@made[..=instrument], order)
    if sets_from_scratch(goal, order, curves, lineup) is some(sets) {
      (@made, @sets) = (goal, sets)
    } else {
      @maximal.add(@made[..=instrument])
    }
  }
}

// Adds units until a single one fails. A step that fails wastes all its swaps, so the steps are
// kept short, and are shorter after each failure. One of several units also gives up sooner.
fn Progress.grow(edit self, instrument: Size, order: Order, lineup: Lineup) {
  parts_per_unit = parts_needed(order.one_unit_of(instrument))
  var step = 1, longest = max(lineup.parts.size / steps_per_batch / parts_per_unit, 1)
  while @is_short(instrument, order) {
    step = min(step, order.instruments[instrument].units - @made[instrument])
    var goal = copy @made
    goal[instrument] += step
    patience = if step == 1 { full_patience } else { full_patience / 10 }
    if matching.extended(@sets, order.circuits_for(goal), lineup, patience) is some(sets) {
      (@made, @sets) = (goal, sets)
    } else if step == 1 {
      break
    } else {
      longest = step.ceil_div(4)
    }

    step = min(2 * step, longest)
  }
}

// Makes the sets closer, and adds any units that the spare parts fill. Returns the trials that
// failed on the parts that are left.
fn Progress.use_up_spares(edit self, order: Order, curves: [Curve], lineup: Lineup) -> List<Trial> {
  proved require @made.size == order.instruments.size
  claim @made.size == order.instruments.size
  claim every trial in result { trial.missing.any(count => count > 0) }
  claim every index in 0..@made.size {
    @is_short(index, order) == result.any(trial => trial.instrument == index)
  }

  // Swaps change which parts are spare, so they have to come before the last trials.
  loop {
    @sets = matching.tightened(@sets, order.circuits_for(@made), lineup)
    had = @sets.size
    var trials = List<Trial>()
    for instrument in 0..@made.size {
      invariant every trial in trials { trial.instrument < instrument }

      while @is_short(instrument, order) {
        trial = try_on_spares(instrument, @sets, order, curves, lineup)
        if trial.missing.any(count => count > 0) {
          trials.push(trial)
          break
        }

        @sets.extend(trial.sets)
        @made[instrument] += 1
      }
    }

    if @sets.size == had { return trials }
  }
}

fn try_on_spares(
  instrument: Size,
  picked: [MatchedSet],
  order: Order,
  curves: [Curve],
  lineup: Lineup,
) -> Trial {
  circuits = order.one_unit_of(instrument)
  spares = spare_parts(picked, lineup).list(lineup).sorted()
  spare_curves = spares.map(part => curves[part])
  plan = matching.divide(spare_curves, circuits, Lineup(spare_curves, curves.first()?.size else 1))

  sets = plan.sets.map(set => MatchedSet { ..set, parts: set.parts.map(at => Size(spares[at])) })
  Trial { instrument, circuits, sets, missing: plan.missing }
}

// `made` is for the first few instruments. The last of them gains a unit, and the rest get none.
fn one_more(made: [Size], order: Order) -> List<Size> {
  var units = copy made
  units[made.size - 1] += 1
  units.grow_to(order.instruments.size, 0)
  units
}

// Returns the sets that a circuit list for so many units gets, or none if it's short.
fn sets_from_scratch(
  units: [Size],
  order: Order,
  curves: [Curve],
  lineup: Lineup,
) -> List<MatchedSet>? {
  proved require lineup.differences.curves == curves

  circuits = order.circuits_for(units)
  if parts_needed(circuits) > curves.size { return none }

  plan = matching.divide(curves, circuits, lineup)
  if plan.missing.any(count => count > 0) { none } else { plan.sets }
}
