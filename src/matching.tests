import graph
import random
import ./circuit { Kind }
import ./drift { Offset }
import ./helpers {
  Level, choices, circuit_of, curves_of, every_part, least_spread, on_a_line, scattered, spread_of,
}
import ./plain_search
import ./walk { full_patience }

fn plan_for(curves: [Curve], circuits: [Circuit]) -> Plan {
  divide(curves, circuits, Lineup(curves, curves.first()?.size else 1))
}

fn parts_in(plan: Plan) -> Text { "{plan.sets.map(set => set.parts.sorted())}" }

test "a small order gets the closest parts" {
  plan = plan_for(on_a_line([0, 9, 20, 22, 40, 41]), [circuit_of(2, :pair, 10)])
  expect parts_in(plan) == "[[4, 5], [2, 3]]" and plan.missing == [0]
}

test "the tightest circuit is served first, then quartets, then the list's order" {
  curves = on_a_line([0, 1, 2, 3])
  expect plan_for(curves, [circuit_of(1, :quartet, 9), circuit_of(1, :pair, 8)]).missing == [1, 0]
  expect plan_for(curves, [circuit_of(1, :pair, 9), circuit_of(1, :quartet, 9)]).missing == [1, 0]
  expect plan_for(curves, [circuit_of(2, :pair, 9), circuit_of(2, :pair, 9)]).missing == [0, 2]
}

test "an empty batch is short of everything" {
  expect plan_for([], [circuit_of(3, :pair, 9), circuit_of(0, :quartet, 9)]).missing == [3, 0]
}

test "identical parts are all used" {
  curves = on_a_line([7; 42])
  expect plan_for(curves, [circuit_of(99, :quartet, 0), circuit_of(99, :pair, 0)]).missing
    == [89, 98]
}

test "a plan that leaves a wanted set among the spare parts is caught" {
  curves = on_a_line([0, 3, 6, 9])
  (kind, spread) = each((Kind.pair, 3), (Kind.quartet, 9))
  (wanted, tolerance) = (each(0, 1), each(spread - 1, spread))
  circuits = [circuit_of(wanted, kind, tolerance)]
  empty = try certify([], circuits, curves)
  expect misses_a_set(empty, circuits, Lineup(curves, 1)) == (wanted == 1 and tolerance == spread)
}

test "a plan that gives a wanted set's parts to a later circuit is caught" {
  curves = on_a_line([0, 3, 6, 9])
  (rival, comes_first) = each((circuit_of(1, :pair, 3), true), (circuit_of(1, :pair, 9), false))
  circuits = [circuit_of(1, :quartet, 9), rival]
  plan = try certify([MatchedSet { circuit: 1, parts: [0, 1], spread: 3 }], circuits, curves)
  expect misses_a_set(plan, circuits, Lineup(curves, 1)) == not comes_first
}

type FewSets = Int where 0 <= it <= 3

test "a plan keeps the rules, and the spares hold no set that's missing" (
  points: [(Level, Level); 12],
  rows: [(FewSets, Kind, Level); 3],
) {
  curves = curves_of(points)
  circuits = rows.map(((sets, kind, tolerance)) => circuit_of(sets, kind, tolerance))
  plan = plan_for(curves, circuits)

  var is_spare = List.filled(curves.size, true)
  for set in plan.sets {
    expect spread_of(set.parts, curves) <= circuits[set.circuit].tolerance
    for part in set.parts { expect replace(edit is_spare[part], false) }
  }

  for index, circuit in circuits {
    closest_spares = least_spread(is_spare, circuit.kind.parts, circuit.tolerance, curves)
    expect plan.missing[index] == 0 or closest_spares is none
  }
}

test "swapping undoes a close pair that strands two parts" {
  plan = plan_for(on_a_line([0, 10, 11, 21]), [circuit_of(2, :pair, 10)])
  expect plan.missing == [0]
}

test "a pair moves elsewhere to free the only quartet" {
  plan = plan_for(on_a_line([0, 1, 9, 18, 100, 105]), [
    circuit_of(1, :pair, 5),
    circuit_of(1, :quartet, 18),
  ])
  expect parts_in(plan) == "[[4, 5], [0, 1, 2, 3]]"
}

test "a tight circuit lets go of a pair that strands two parts, if a loose one has another for it" {
  plan = plan_for(on_a_line([0, 10, 11, 21, 100, 102]), [
    circuit_of(1, :pair, 5),
    circuit_of(2, :pair, 10),
  ])
  expect "{plan.sets.map(set => (set.circuit, set.parts.sorted())).sorted()}"
    == "[(0, [4, 5]), (1, [0, 1]), (1, [2, 3])]"
}

test "a loose circuit doesn't keep a set that a tighter one is short of" {
  // The walk for the second circuit misses a quartet, which the walk for the third then finds.
  lows: List<Offset> = [
    56, 236, 165, 218, 3, 145, 19, 14, 112, 168, 114, 318, 181, 50, 193, 309, 100, 86, 96, 27, 76,
    120, 107, 266, 183, 139, 132, 37, 280, 214, 170, 119, 198, 93, 225, 269, 89, 150, 84, 154, 122,
    23, 167, 133, 92, 154, 339, 213, 256, 300, 39, 14, 83, 144, 127, 165, 110, 50, 345,
  ]

  highs: List<Offset> = [
    60, 236, 175, 222, 11, 148, 22, 18, 116, 171, 124, 318, 185, 52, 203, 309, 101, 90, 99, 33, 80,
    125, 110, 266, 193, 144, 142, 46, 280, 224, 180, 121, 208, 94, 235, 269, 97, 156, 86, 160, 122,
    25, 175, 143, 101, 164, 339, 218, 256, 300, 44, 19, 89, 152, 134, 167, 113, 57, 345,
  ]

  curves: List<Curve> = List.filled_by(lows.size, part => [lows[part], highs[part]])
  circuits = [circuit_of(19, :pair, 8), circuit_of(3, :quartet, 16), circuit_of(1, :quartet, 30)]
  expect plan_for(curves, circuits).missing[..2] == [0, 0]
  expect_plain_sets(curves, circuits)
}

test "swaps that gain nothing are undone" {
  plan = plan_for(on_a_line([0, 5, 6, 11, 100]), [circuit_of(2, :pair, 4), circuit_of(1, :pair, 5)])
  expect plan.missing == [1, 1] and parts_in(plan) == "[[1, 2]]"
}

test "a longer list keeps the sets that it was given, unless a tighter circuit needs their parts" {
  had = [MatchedSet { circuit: 0, parts: [1, 2], spread: 9 }]
  circuits = [circuit_of(1, :pair, 10), circuit_of(1, :pair, 2)]
  (last, expected) = each((102, "[[1, 2], [3, 4]]"), (110, "[[3, 4], [0, 1]]"), (111, "[]"))

  lineup = Lineup(on_a_line([0, 1, 10, 100, Offset(last)]), 1)
  sets = extended(had, circuits, lineup, full_patience) else []
  expect "{sets.map(set => set.parts.sorted())}" == expected
}

fn random_curves(seed: Int, parts: Size, widest: Int) -> List<Curve> {
  var rng = random.new(seed)
  List.filled_by(parts, _ => [Offset(rng.below(widest)), Offset(rng.below(widest / 4))])
}

// The most groups that share no part, found by trying every combination.
fn most_that_fit(groups: [List<Size>]) -> Int {
  var most = 0
  for at, group in groups {
    apart = groups[..at].filter(other => not other.any(part => group.has(part)))
    most = max(most, 1 + most_that_fit(apart))
  }

  most
}

// The search isn't exact, so the next three tests have fixed seeds: they notice if it gets weaker.
test "small batches yield as many quartets as trying everything does" {
  curves = random_curves(each(0..25), 13, 40)
  quartets = choices(every_part(13), 4).filter(parts => spread_of(parts, curves) <= 11)
  expect plan_for(curves, [circuit_of(3, :quartet, 11)]).sets.size == most_that_fit(quartets)
}

test "larger batches yield as many pairs as a maximum matching has" {
  curves = random_curves(each(0..8), 60, 100)
  var edges = List<(Int, Int)>()
  for pair in choices(every_part(60), 2) {
    if spread_of(pair, curves) <= 6 { edges.push((pair[0], pair[1])) }
  }

  network = graph.Network.undirected(60, edges) else panic("the edges join parts")
  paired = network.maximum_matching().count(partner => partner is not none)
  expect plan_for(curves, [circuit_of(30, :pair, 6)]).sets.size == paired / 2
}

test "a batch that was made from a list's sets fills that list, whatever its tolerances" {
  (kind, sets) = each((Kind.pair, 3), (Kind.quartet, 2))
  circuits = [10, 20, 30].map(tolerance => circuit_of(sets, kind, tolerance))
  var rng = random.new(each(0..150)), curves = List<Curve>()
  for circuit in circuits {
    for _ in 0..sets {
      lowest = rng.below(300)
      for _ in 0..kind.parts {
        curves.push(List.filled_by(2, _ => Offset(lowest + rng.between(0, circuit.tolerance))))
      }
    }
  }

  expect plan_for(curves, circuits).missing == [0, 0, 0]
}

test "swapping evens out a close pair and a wide one" {
  plan = plan_for(on_a_line([0, 10, 11, 22]), [circuit_of(2, :pair, 100)])
  expect parts_in(plan) == "[[0, 1], [2, 3]]"
}

test "a loose circuit doesn't gain a little at a tight one's expense" {
  plan = plan_for(on_a_line([0, 10, 11, 22]), [circuit_of(1, :pair, 12), circuit_of(1, :pair, 100)])
  expect parts_in(plan) == "[[1, 2], [0, 3]]"
}

test "no set could be closer at no cost to another" (
  points: [(Level, Level); 12],
  rows: [(FewSets, Kind, Level); 3],
) {
  curves = curves_of(points)
  plan = plan_for(curves, rows.map(((sets, kind, tolerance)) => circuit_of(sets, kind, tolerance)))
  is_spare = List.filled_by(curves.size, part => not plan.sets.any(set => set.parts.has(part)))

  for set in plan.sets {
    expect least_spread(is_spare, set.parts.size, set.spread - 1, curves) is none
    for leaving in set.parts {
      for joining in 0..curves.size {
        if set.parts.has(joining)
            or spread_after(set.parts, leaving, joining, curves) >= set.spread {
          continue
        }

        expect plan.sets.first_where(other => other.parts.has(joining)) is some(other)
          and spread_after(other.parts, joining, leaving, curves) > other.spread
      }
    }
  }
}

fn spread_after(parts: [Size], leaving: Size, joining: Size, curves: [Curve]) -> Int {
  spread_of(parts.map(part => if part == leaving { joining } else { part }), curves)
}

fn expect_plain_sets(curves: [Curve], circuits: [Circuit]) {
  expect plan_for(curves, circuits).sets == plain_search.divide(curves, circuits).sets
}

test "finds the plain search's sets among parts that often tie" (
  points: [(Level, Level); 12],
  rows: [(FewSets, Kind, Level); 3],
) {
  circuits = rows.map(((sets, kind, tolerance)) => circuit_of(sets, kind, tolerance))
  expect_plain_sets(curves_of(points), circuits)
}

test "finds the plain search's sets at any scale, for any number of currents" (seed: u32) {
  var rng = random.new(seed)
  unit = [1, 7, 4096, 1_000_000][rng.below(4)]
  curves = scattered(seed, rng.below(50), rng.between(1, 18), 40 * unit, rng.below(9) * unit)
  circuits = List.filled_by(rng.between(1, 4), _ => {
    circuit_of(rng.below(8), Kind.all[rng.below(2)], rng.below(20 * unit))
  })

  expect_plain_sets(curves, circuits)
}

test "finds the plain search's sets for a list that uses up the batch" {
  set_time_limit(120s)
  circuits = [25, 40, 75, 150].flat_map(limit => [
    circuit_of(9, :pair, limit),
    circuit_of(9, :quartet, limit),
  ])
  expect_plain_sets(scattered(each(0..4), 200, 8, 1500, 25), circuits)
}
