import ./circuit { Kind, serving_order }
import ./helpers { Level, curves_of, every_part, on_a_line, scattered, spread_of }
import ./matching

// Parts 0 and 1 are the first circuit's pair, 2 and 3 the second's, and so on.
fn for_pairs(curves: [Curve], tolerances: [Tolerance], listed: [Size] = []) -> Standbys {
  circuits = tolerances.map(tolerance => Circuit { name: "VCO", kind: :pair, sets: 1, tolerance })
  sets = List.filled_by(circuits.size, circuit => {
    parts: List<Size> = [2 * circuit, 2 * circuit + 1]
    MatchedSet { circuit, parts, spread: spread_of(parts, curves) }
  })

  standbys_for(sets, circuits, listed, Lineup(curves, curves[0].size))
}

fn standbys_for(
  sets: [MatchedSet],
  circuits: [Circuit],
  listed: [Size],
  lineup: Lineup,
) -> Standbys {
  suggestions = listed.map(part => Suggestion { part, reason: :odd_shape(1) })
  choose(sets, circuits, serving_order(circuits), suggestions, lineup)
}

test "a standby has to be within tolerance of each of the set's parts" {
  expect for_pairs(on_a_line([0, 10, each(50, -40)]), [50]) == [2]
  expect for_pairs(on_a_line([0, 10, each(51, -41)]), [50]) == [none]
  expect for_pairs([[0, 0], [10, 10], [each(51, 65_541), 5]], [50]) == [none]
}

test "of the parts that lie between a set's own, the middle one is closest" {
  expect for_pairs(on_a_line([0, 40, 5, 20, 30]), [50]) == [3]
}

test "the earliest of equally close parts is taken" {
  expect for_pairs(on_a_line([0, 10, 30, -20, 30]), [50]) == [2]
  expect for_pairs(on_a_line([7, 7, 7, 7]), [0]) == [2]
}

test "a part that's to be measured again is passed over" {
  expect for_pairs(on_a_line([0, 10, 5, 30]), [50], [2]) == [3]
  expect for_pairs(on_a_line([0, 10, 5, 30]), [50], [3, 2]) == [none]
}

test "a part that's closest to two sets goes to the circuit that's served first" {
  expect for_pairs(on_a_line([0, 1, 20, 21, 5]), [250, 50]) == [none, 4]
  expect for_pairs(on_a_line([0, 1, 20, 21, 5, 200]), [250, 50]) == [5, 4]
  expect for_pairs(on_a_line([0, 1, 20, 21, 15, 40]), [50, 50]) == [4, 5]
}

test "a part that's too far off for one set is left for the next" {
  expect for_pairs(on_a_line([0, 1, 20, 21, 100]), [50, 250]) == [none, 4]
}

// Tries every part for every set.
fn plain_standbys(
  sets: [MatchedSet],
  circuits: [Circuit],
  listed: [Size],
  curves: [Curve],
) -> Standbys {
  var taken = Set.of(sets.flat_map(set => set.parts) + listed)
  var standbys: Standbys = sets.map(_ => none)
  for circuit in serving_order(circuits) {
    for index, set in sets {
      if set.circuit != circuit { continue }
      free = every_part(curves.size).filter(part => not taken.has(part))
      ranked = free.map(part => {
        (set.parts.map(own => spread_of([own, part], curves)).sorted().reversed()[0], part)
      })

      if ranked.min() is some((worst, part)) and worst <= circuits[circuit].tolerance {
        standbys[index] = part
        taken.add(part)
      }
    }
  }

  standbys
}

fn expect_plain_standbys(curves: [Curve], currents: Size, circuits: [Circuit], listed: [Size]) {
  lineup = Lineup(curves, currents)
  sets = matching.divide(curves, circuits, lineup).sets
  expect standbys_for(sets, circuits, listed, lineup)
    == plain_standbys(sets, circuits, listed, curves)
}

type Few = Int where 0 <= it <= 2

test "small batches with many ties get the plain version's standbys" (
  points: List<(Level, Level)>,
  rows: [(Kind, Few, Level); 3],
  listed: [Level; 2],
) {
  curves = curves_of(points)
  circuits = rows.map(((kind, sets, tolerance)) => Circuit { name: "VCO", kind, sets, tolerance })
  known = listed.map(part => Size(part)).filter(part => part < curves.size)
  expect_plain_standbys(curves, 2, circuits, known)
}

test "larger batches get them too, at any scale and with any number of currents" {
  (currents, scale) = (each(1, 8, 11), each(1, 3000))
  circuits = [
    Circuit { name: "Mirror", kind: :pair, sets: 30, tolerance: 500 * scale },
    Circuit { name: "Filter", kind: :quartet, sets: 12, tolerance: 60 * scale },
    Circuit { name: "VCO", kind: :pair, sets: 20, tolerance: 25 * scale },
  ]

  curves = scattered(each(1, 2), 200, currents, 400 * scale, 20 * scale)
  expect_plain_standbys(curves, currents, circuits, List.filled_by(20, at => Size(10 * at)))
}
