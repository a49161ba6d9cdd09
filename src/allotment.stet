// Decides how many units of each instrument a batch makes, and finds their sets.
import ./build_list { Circuit }
import ./drift { Curve }
import ./kits { Kits }
import ./lineup { Lineup }
import ./matching
import ./orders { Order }
import ./plan { MatchedSet }
import ./shortage { spare_parts }

// One unit of an instrument, tried as the plain list `circuits` on the spare parts. `missing` has
// each circuit's shortage, in sets.
pub data Trial {
  instrument: Size,
  circuits: List<Circuit>,
  sets: List<MatchedSet>,
  missing: List<Int>,
}

// There's a trial for each instrument that's short, in order. Their sets aren't picked.
pub data Allotment { kits: Kits, trials: List<Trial> }

// `made` has each instrument's number of units, and `sets` has just what those need.
data Progress { made: List<Size>, sets: List<MatchedSet> }

pub fn divide(curves: [Curve], order: Order, lineup: Lineup) -> Allotment {
  proved require lineup.differences.curves == curves
  claim result.kits.fulfill(order, curves)

  var progress = Progress { made: order.instruments.map(_ => Size(0)), sets: [] }
  var first: Size = 0

  // Each round gains a unit for some instrument at no cost to an earlier one, so the rounds run
  // out.
  loop {
    for instrument in first..order.instruments.size {
      progress.serve(instrument, order, curves, lineup)
    }

    trials = progress.use_up_spares(order, curves, lineup)
    if progress.beaten_by_a_plain_list(order, curves, lineup) is some(better) {
      (first, progress) = better
      continue
    }

    checked = kits.certify(kits.deal(progress.sets, progress.made, order), order, curves)
      else panic("the search proposed kits that break a rule")
    return Allotment { kits: checked, trials }
  }
}

fn Progress.is_short(self, instrument: Size, order: Order) -> Bool {
  @made[instrument] < order.instruments[instrument].units
}

// Adds as many units as it can. It doubles its step until one fails, and then halves what's left.
fn Progress.serve(edit self, instrument: Size, order: Order, curves: [Curve], lineup: Lineup) {
  proved require lineup.differences.curves == curves

  var most: Int = order.instruments[instrument].units, step = 1
  while @made[instrument] < most {
    var goal = copy @made
    goal[instrument] += min(step, (most - @made[instrument]).ceil_div(2))
    if plain_sets(goal, order, curves, lineup) is some(sets) {
      (@made, @sets, step) = (goal, sets, 2 * step)
    } else {
      most = goal[instrument] - 1
    }
  }
}

// Makes the sets closer, and adds any units that the spare parts fill. Returns the trials that
// failed on the parts that are left.
fn Progress.use_up_spares(edit self, order: Order, curves: [Curve], lineup: Lineup) -> List<Trial> {
  // Swaps change which parts are spare, so they have to come before the last trials.
  loop {
    @sets = matching.tightened(@sets, order.circuits_for(@made), lineup)
    had = @sets.size
    var trials = List<Trial>()
    for instrument in 0..@made.size {
      while @is_short(instrument, order) {
        trial = try_on_spares(instrument, @sets, order, curves, lineup)
        if trial.missing.any(count => count > 0) {
          trials.push(trial)
          break
        }

        @sets.extend(trial.sets)
        @made[instrument] += 1
      }
    }

    if @sets.size == had { return trials }
  }
}

fn try_on_spares(
  instrument: Size,
  picked: [MatchedSet],
  order: Order,
  curves: [Curve],
  lineup: Lineup,
) -> Trial {
  one_unit = List.filled_by(order.instruments.size, index => Size(Int(index == instrument)))
  circuits = order.circuits_for(one_unit)

  spares = spare_parts(picked, lineup).list(lineup).sorted()
  spare_curves = spares.map(part => curves[part])
  plan = matching.divide(spare_curves, circuits, Lineup(spare_curves, curves.first()?.size else 1))

  sets = plan.sets.map(set => MatchedSet { ..set, parts: set.parts.map(at => Size(spares[at])) })
  Trial { instrument, circuits, sets, missing: plan.missing }
}

// Returns the first short instrument that a plain list can make one more of, along with the earlier
// instruments' units, and what that list makes.
fn Progress.beaten_by_a_plain_list(
  self,
  order: Order,
  curves: [Curve],
  lineup: Lineup,
) -> (Size, Progress)? {
  proved require lineup.differences.curves == curves

  for instrument in 0..@made.size {
    made = one_more(instrument, @made)
    if @is_short(instrument, order) and plain_sets(made, order, curves, lineup) is some(sets) {
      return (instrument, Progress { made, sets })
    }
  }

  none
}

// The later instruments get none.
fn one_more(instrument: Size, made: [Size]) -> List<Size> {
  List.filled_by(made.size, index => {
    if index > instrument { Size(0) } else { Size(made[index] + Int(index == instrument)) }
  })
}

// Returns the sets that a plain list for so many units gets, or none if it's short.
fn plain_sets(units: [Size], order: Order, curves: [Curve], lineup: Lineup) -> List<MatchedSet>? {
  proved require lineup.differences.curves == curves

  circuits = order.circuits_for(units)
  if build_list.parts_needed(circuits) > curves.size { return none }

  plan = matching.divide(curves, circuits, lineup)
  if plan.missing.any(count => count > 0) { none } else { plan.sets }
}
