// Checks that a plan states no shortage that its spare parts, or a later circuit's, could fill.
import ./circuit { Circuit }
import ./differences { Part }
import ./drift { Curve }
import ./groups { Nearby }
import ./lineup { Lineup, PartSet }
import ./plain { fits_a_set }
import ./plan { MatchedSet, Plan }

// No circuit is short of a set that could be made from the spare parts and those of later circuits.
pub spec fn serves_tightest_first(plan: Plan, circuits: [Circuit], curves: [Curve]) -> Bool {
  every index, circuit in circuits {
    plan.missing.get(index) == 0
      or not spares_serve(circuit, sets_up_to(index, plan, circuits), curves)
  }
}

// Returns the sets of a circuit, and of those that are served before it.
fn sets_up_to(circuit: Size, plan: Plan, circuits: [Circuit]) -> List<MatchedSet> {
  plan.sets.filter(set => rank(set.circuit, circuits) <= rank(circuit, circuits))
}

fn rank(index: Size, circuits: [Circuit]) -> (Int, Int, Int) {
  (circuits[index].tolerance, -circuits[index].kind.parts, index)
}

spec fn spares_serve(circuit: Circuit, sets: [MatchedSet], curves: [Curve]) -> Bool {
  any part in 0..curves.size {
    is_spare(part, sets)
      and fits_a_set(part, circuit.kind, circuit.tolerance, curves, other => is_spare(other, sets))
  }
}

pub spec fn is_spare(part: Int, sets: [MatchedSet]) -> Bool {
  every set in sets {
    every used in set.parts { used != part }
  }
}

pub fn misses_a_set(plan: Plan, circuits: [Circuit], lineup: Lineup) -> Bool {
  claim result or serves_tightest_first(plan, circuits, lineup.differences.curves)

  var nearby = Nearby {}
  for index, circuit in circuits {
    if plan.missing[index] == 0 { continue }
    spares = spare_parts(sets_up_to(index, plan, circuits), lineup)
    for seed in 0..lineup.parts.size {
      invariant every part in 0..seed {
        if spares.holds(part, lineup) {
          not fits_a_set(
            part,
            circuit.kind,
            circuit.tolerance,
            lineup.differences.curves,
            other => spares.holds(other, lineup),
          )
        }
      }

      if spares.has(Part(seed), lineup)
          and nearby.closest_group(lineup, Part(seed), circuit.kind, circuit.tolerance, spares)
            is not none {
        return true
      }
    }
  }

  false
}

pub fn spare_parts(sets: [MatchedSet], lineup: Lineup) -> PartSet {
  claim every part in 0..lineup.parts.size { result.holds(part, lineup) == is_spare(part, sets) }

  var spares = lineup.all_parts()
  for at, set in sets {
    for slot, part in set.parts {
      invariant every other in 0..lineup.parts.size {
        spares.holds(other, lineup)
          == (is_spare(other, sets[..at]) and not set.parts[..slot].has(other))
      }

      spares.put(Part(part), false, lineup)
    }
  }

  spares
}
