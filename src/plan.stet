// The finished division of a batch. The search only proposes sets: a Plan can't be made without
// passing the check here, which reads the curves themselves and uses none of the search's code.
import ./circuit { Circuit }
import ./drift { Curve }
import ./plain

// `circuit` is an index in the build list, and each part is an index in the batch. `spread` is the
// worst difference between two of the parts, in microvolts.
pub data MatchedSet { circuit: Size, parts: List<Size>, spread: Int }

// `missing` has each circuit's shortage, in sets.
pub type Plan { pub readonly sets: List<MatchedSet>, pub readonly missing: List<Int> }

// Returns none if the sets break a rule.
pub fn certify(sets: [MatchedSet], circuits: [Circuit], curves: [Curve]) -> Plan? {
  claim if result is some(plan) { plan.sets == sets }

  // Each set is whole, and every two of its parts meet the tolerance at every test current.
  claim if result is some(plan) {
    every set in plan.sets {
      set.circuit < circuits.size
        and set.parts.size == circuits[set.circuit].kind.parts
        and are_within(set.parts, curves, circuits[set.circuit].tolerance)
    }
  }

  // Each set's spread is its worst difference, and not just a limit on it.
  claim if result is some(plan) {
    every set in plan.sets { is_spread(set.parts, curves, set.spread) }
  }

  // No part is used twice, in one set or in two.
  claim if result is some(plan) { are_all_different(plan.sets) }

  // What's made and what's missing add up to the order, and nothing extra is made.
  claim if result is some(plan) { plan.states_shortages(circuits) }

  // Sets that keep all those rules are never refused.
  claim if keep_the_rules(sets, circuits, curves) { result is not none }

  if not sets.all(set => is_matched(set, circuits, curves)) or reuses_a_part(sets, curves.size) {
    return none
  }

  missing = List.filled_by(circuits.size, index => {
    circuits[index].sets - sets.count(set => set.circuit == index)
  })

  if missing.any(count => count < 0) { return none }
  Plan { sets, missing }
}

pub spec fn Plan.states_shortages(self, circuits: [Circuit]) -> Bool {
  @missing.size == circuits.size and every index, missing in @missing {
    missing >= 0 and @sets.count(set => set.circuit == index) + missing == circuits[index].sets
  }
}

pub spec fn keep_the_rules(sets: [MatchedSet], circuits: [Circuit], curves: [Curve]) -> Bool {
  are_all_different(sets)
    and (every index, circuit in circuits {
      sets.count(set => set.circuit == index) <= circuit.sets
    })
    and every set in sets {
      set.circuit < circuits.size
        and set.parts.size == circuits[set.circuit].kind.parts
        and are_within(set.parts, curves, circuits[set.circuit].tolerance)
        and is_spread(set.parts, curves, set.spread)
    }
}

// A spread is the least limit that the parts are within.
spec fn is_spread(parts: [Size], curves: [Curve], spread: Int) -> Bool {
  spread >= 0
    and are_within(parts, curves, spread)
    and (spread == 0 or not are_within(parts, curves, spread - 1))
}

spec fn are_within(parts: [Size], curves: [Curve], limit: Int) -> Bool {
  (every part in parts { part < curves.size }) and every a in parts {
    every b in parts { are_close(curves[a], curves[b], limit) }
  }
}

spec fn are_close(a: Curve, b: Curve, limit: Int) -> Bool {
  a.size == b.size
    and every current in 0..a.size { -limit <= Int(a[current]) - Int(b[current]) <= limit }
}

fn is_matched(set: MatchedSet, circuits: [Circuit], curves: [Curve]) -> Bool {
  circuit = circuits.get(set.circuit) else return false
  set.parts.size == circuit.kind.parts
    and plain_spread(set.parts, curves) == set.spread
    and set.spread <= circuit.tolerance
}

// Returns none if a part doesn't exist, or two curves have different lengths.
fn plain_spread(parts: [Size], curves: [Curve]) -> Int? {
  claim if result is some(spread) { is_spread(parts, curves, spread) }
  claim every limit: Int {
    if are_within(parts, curves, limit) { result is not none }
  }

  if parts.any(part => part >= curves.size) { return none }
  var spread = 0
  for i, a in parts {
    for b in parts {
      invariant spread == 0 or not are_within(parts, curves, spread - 1)
      invariant every x in parts[..i] {
        every y in parts { are_close(curves[x], curves[y], spread) }
      }

      spread = max(spread, try plain_difference(curves[a], curves[b]))
    }
  }

  spread
}

fn plain_difference(a: Curve, b: Curve) -> Int? {
  claim (result is none) == (a.size != b.size)
  claim if result is some(worst) { worst == plain.difference(a, b) }
  claim if result is some(worst) {
    are_close(a, b, worst) and (worst == 0 or not are_close(a, b, worst - 1))
  }

  if a.size != b.size { return none }
  var worst = 0
  for current, offset in a { worst = max(worst, (Int(offset) - b[current]).abs()) }

  worst
}

spec fn are_all_different(sets: [MatchedSet]) -> Bool {
  every s, first in sets {
    every t, second in sets {
      every i, a in first.parts {
        every j, b in second.parts {
          if a == b { s == t and i == j }
        }
      }
    }
  }
}

const nowhere = (-1, -1)

// A part that isn't in the batch counts as a breach too.
fn reuses_a_part(sets: [MatchedSet], parts: Size) -> Bool {
  claim result or are_all_different(sets)
  claim if are_all_different(sets) and sets.all(set => set.parts.all(part => part < parts)) {
    not result
  }

  // The set and the slot in which each part was found.
  var places = List.filled(parts, nowhere)
  for at, set in sets {
    invariant has_only_earlier(places, sets, at, 0)

    for slot, part in set.parts {
      invariant are_recorded(sets[..at], places)

      if places.get(part) != nowhere { return true }
      places[part] = (at, slot)
    }
  }

  false
}

spec fn are_recorded(sets: [MatchedSet], places: [(Int, Int)]) -> Bool {
  every at, set in sets {
    every slot, part in set.parts { places.get(part) == (at, slot) }
  }
}

spec fn has_only_earlier(places: [(Int, Int)], sets: [MatchedSet], at: Int, slot: Int) -> Bool {
  every part, (s, i) in places {
    (s, i) == nowhere
      or (0 <= s < sets.size
        and 0 <= i < sets[s].parts.size
        and sets[s].parts[i] == part
        and (s < at or (s == at and i < slot)))
  }
}
