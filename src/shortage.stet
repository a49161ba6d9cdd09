// Checks that a plan states no shortage that its spare parts could fill.
import ./build_list { Circuit }
import ./differences { Part }
import ./drift { Curve }
import ./groups { Nearby }
import ./lineup { Lineup, PartSet }
import ./plain { fits_a_set }
import ./plan { MatchedSet, Plan }

// No circuit is short of a set that the spare parts could make.
pub spec fn spares_fill_no_shortage(plan: Plan, circuits: [Circuit], curves: [Curve]) -> Bool {
  every index, circuit in circuits {
    plan.missing.get(index) == 0 or not spares_serve(circuit, plan, curves)
  }
}

spec fn spares_serve(circuit: Circuit, plan: Plan, curves: [Curve]) -> Bool {
  any part in 0..curves.size {
    is_spare(part, plan.sets)
      and fits_a_set(
        part,
        circuit.kind,
        circuit.tolerance,
        curves,
        other => is_spare(other, plan.sets),
      )
  }
}

spec fn is_spare(part: Int, sets: [MatchedSet]) -> Bool {
  every set in sets {
    every used in set.parts { used != part }
  }
}

pub fn misses_a_set(plan: Plan, circuits: [Circuit], lineup: Lineup) -> Bool {
  claim result or spares_fill_no_shortage(plan, circuits, lineup.differences.curves)

  spares = spare_parts(plan, lineup)
  var nearby = Nearby {}
  for index, circuit in circuits {
    if plan.missing[index] == 0 { continue }
    for seed in 0..lineup.parts.size {
      invariant every part in 0..seed {
        if spares.holds(part, lineup) {
          not fits_a_set(
            part,
            circuit.kind,
            circuit.tolerance,
            lineup.differences.curves,
            other => spares.holds(other, lineup),
          )
        }
      }

      if spares.has(Part(seed), lineup)
          and nearby.closest_group(lineup, Part(seed), circuit.kind, circuit.tolerance, spares)
            is not none {
        return true
      }
    }
  }

  false
}

pub fn spare_parts(plan: Plan, lineup: Lineup) -> PartSet {
  claim every part in 0..lineup.parts.size {
    result.holds(part, lineup) == is_spare(part, plan.sets)
  }

  var spares = lineup.all_parts()
  for at, set in plan.sets {
    for slot, part in set.parts {
      invariant every other in 0..lineup.parts.size {
        spares.holds(other, lineup)
          == (is_spare(other, plan.sets[..at]) and not set.parts[..slot].has(other))
      }

      spares.put(Part(part), false, lineup)
    }
  }

  spares
}
