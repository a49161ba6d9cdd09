// Picks out the spare parts that another measurement might put to use.
import ./circuit { Circuit, Tolerance, serving_order, tolerance_range }
import ./differences { Part }
import ./division { Division }
import ./drift { Curve }
import ./groups { Group, closest_groups }
import ./lineup { Lineup, PartSet }
import ./shortage { spare_parts }

// A curve is odd if its shape is more than this many times as far from the batch's as is usual.
const odd_shape_factor = 10

pub type Reason =
  | near_miss(circuit: Size, group: Group)  // It would fill a shortage, but for a few microvolts.
  | odd_shape(Int)  // A step between two currents is this many microvolts from the usual step.

pub data Suggestion { part: Size, reason: Reason }

// A group is a near miss if it's no more than a fifth over the tolerance.
fn near_miss_limit(tolerance: Tolerance) -> Int { tolerance + tolerance / 5 }

// Returns at most one suggestion for each part.
pub fn suggest(division: Division, curves: [Curve], lineup: Lineup) -> List<Suggestion> {
  picked = division.plan().sets
  spares = spare_parts(picked, lineup)
  misses = match division {
    :by_circuit(circuits, plan) => near_misses(circuits, plan.missing, spares, lineup)

    // These are the near misses of the first short instrument's trial. That picks nothing, so a
    // part in one of its sets is still spare, and may be listed for a kink.
    :by_instrument(_, allotted) => if allotted.trials.first() is some(trial) {
      near_misses(trial.circuits, trial.missing, spare_parts(picked + trial.sets, lineup), lineup)
    } else {
      []
    }
  }

  with_kinks(misses, spares, division.circuits(), curves, lineup)
}

fn near_misses(
  circuits: [Circuit],
  missing: [Int],
  take free: PartSet,
  lineup: Lineup,
) -> List<Suggestion> {
  var suggestions = List<Suggestion>()
  for index in serving_order(circuits) {
    circuit = circuits[index]
    limit = near_miss_limit(circuit.tolerance)
    for group in closest_groups(lineup, circuit.kind, limit, missing[index], copy free, limit) {
      for part in group.parts() {
        free.put(Part(part), false, lineup)
        suggestions.push(Suggestion { part, reason: :near_miss(index, group) })
      }
    }
  }

  suggestions
}

// A bad contact at one current puts a kink in a curve. One within every tolerance does no harm.
fn with_kinks(
  take suggestions: List<Suggestion>,
  take free: PartSet,
  circuits: [Circuit],
  curves: [Curve],
  lineup: Lineup,
) -> List<Suggestion> {
  for suggestion in suggestions { free.put(Part(suggestion.part), false, lineup) }
  if free.size == 0 { return suggestions }

  errors = shape_errors(curves)
  (tightest, _) = tolerance_range(circuits)
  threshold = max(tightest, odd_shape_factor * Int(median(errors)))
  for part, error in errors {
    if free.has(Part(part), lineup) and error > threshold {
      suggestions.push(Suggestion { part, reason: :odd_shape(error) })
    }
  }

  suggestions
}

// For each curve, the most that a step from one current to the next differs from the median step.
fn shape_errors(curves: [Curve]) -> List<i32> {
  var errors = List.filled(curves.size, i32(0))
  for current in 1..curves[0].size {
    steps = curves.map(curve => i32(curve[current]) - curve[current - 1])
    usual = median(steps)
    for part, step in steps { errors[part] = max(errors[part], i32((step - usual).abs())) }
  }

  errors
}

simd fn median(values: [i32]) -> i32 {
  require 0 < values.size <= u32.max_value()

  // Halves the range that it's in. Counting has no branches, so this is faster than sorting.
  var low = values[0], high = values[0]
  for value in values { (low, high) = (min(low, value), max(high, value)) }
  while low < high {
    middle = i32((Int(low) + high) >> 1)
    var count: u32 = 0
    for value in values {
      count = count +% if value <= middle { 1 } else { 0 }
    }

    if count > values.size / 2 { high = middle } else { low = middle + 1 }
  }

  low
}
