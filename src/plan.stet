// The finished division of a batch. The search only proposes sets: a Plan can't be made without
// passing the check here, which reads the curves themselves and not the table of differences.
import ./build_list { Circuit }
import ./drift { Curve }

// `circuit` is an index in the build list, and each part is an index in the batch. `spread` is the
// worst difference between two of the parts, in microvolts.
pub data MatchedSet { circuit: Size, parts: List<Size>, spread: Int }

// `missing` has each circuit's shortage, in sets.
pub type Plan { pub readonly sets: List<MatchedSet>, pub readonly missing: List<Int> }

// Returns none if the sets break a rule.
pub fn certify(sets: [MatchedSet], circuits: [Circuit], curves: [Curve]) -> Plan? {
  claim if result is some(plan) { plan.sets == sets }

  // Each set is whole, and every two of its parts meet the tolerance at every test current.
  claim if result is some(plan) {
    every set in plan.sets {
      set.circuit < circuits.size
        and set.parts.size == circuits[set.circuit].kind.parts
        and are_within(set.parts, curves, circuits[set.circuit].tolerance)
    }
  }

  // No part is used twice, in one set or in two.
  claim if result is some(plan) { are_all_different(plan.sets) }

  // What's made and what's missing add up to the order, and nothing extra is made.
  claim if result is some(plan) {
    plan.missing.size == circuits.size and every index, missing in plan.missing {
      missing >= 0
        and plan.sets.count(set => set.circuit == index) + missing == circuits[index].sets
    }
  }

  if not sets.all(set => is_matched(set, circuits, curves)) or reuses_a_part(sets, curves.size) {
    return none
  }

  missing = List.filled_by(circuits.size, index => {
    circuits[index].sets - sets.count(set => set.circuit == index)
  })

  if missing.any(count => count < 0) { return none }
  Plan { sets, missing }
}

spec fn are_within(parts: [Size], curves: [Curve], limit: Int) -> Bool {
  (every part in parts { part < curves.size }) and every a in parts {
    every b in parts {
      curves[a].size == curves[b].size and every current in 0..curves[a].size {
        -limit <= Int(curves[a][current]) - Int(curves[b][current]) <= limit
      }
    }
  }
}

fn is_matched(set: MatchedSet, circuits: [Circuit], curves: [Curve]) -> Bool {
  circuit = circuits.get(set.circuit) else return false
  set.parts.size == circuit.kind.parts
    and plain_spread(set.parts, curves) == set.spread
    and set.spread <= circuit.tolerance
}

// Returns none if a part doesn't exist, or two curves have different lengths.
fn plain_spread(parts: [Size], curves: [Curve]) -> Int? {
  claim if result is some(spread) { are_within(parts, curves, spread) }

  if parts.any(part => part >= curves.size) { return none }
  var spread = 0
  for a in parts {
    for b in parts {
      if curves[a].size != curves[b].size { return none }
      for current, offset in curves[a] {
        spread = max(spread, (Int(offset) - curves[b][current]).abs())
      }
    }
  }

  spread
}

spec fn are_all_different(sets: [MatchedSet]) -> Bool {
  every s, first in sets {
    every t, second in sets {
      every i, a in first.parts {
        every j, b in second.parts {
          if a == b { s == t and i == j }
        }
      }
    }
  }
}

const nowhere = (-1, -1)

// A part that isn't in the batch counts as a breach too.
fn reuses_a_part(sets: [MatchedSet], parts: Size) -> Bool {
  claim result or are_all_different(sets)

  // The set and the slot in which each part was found.
  var places = List.filled(parts, nowhere)
  for at, set in sets {
    for slot, part in set.parts {
      invariant are_recorded(sets[..at], places)

      if places.get(part) != nowhere { return true }
      places[part] = (at, slot)
    }
  }

  false
}

spec fn are_recorded(sets: [MatchedSet], places: [(Int, Int)]) -> Bool {
  every at, set in sets {
    every slot, part in set.parts { places.get(part) == (at, slot) }
  }
}
