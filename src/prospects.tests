import ./drift { Curve }
import ./groups { closest_groups }
import ./helpers { Level, choices, circuit_of, curves_of, every_part, on_a_line, spread_of }

fn closest_draft(circuits: [Circuit], lineup: Lineup) -> Draft {
  var draft = Draft(lineup)
  for index, wanted in circuits {
    for group in closest_groups(
      lineup,
      wanted.kind,
      wanted.tolerance,
      wanted.sets,
      copy draft.spares,
    ) {
      draft.add(index, wanted, group, lineup)
    }
  }

  draft
}

fn prospects_for(curves: [Curve], wanted: Circuit) -> Int {
  lineup = Lineup(curves, 1)
  most_new_sets(closest_draft([wanted], lineup), wanted, lineup)
}

test "spares that can never meet are hopeless" {
  expect prospects_for(on_a_line([0, 10, 11, 21]), circuit_of(9, :pair, 10)) == 1
  expect prospects_for(on_a_line([0, 1, 2, 50, 51, 52]), circuit_of(9, :pair, 10)) == 0
  expect prospects_for(on_a_line([0, 9, 18, 19, 20, 21, 22, 23]), circuit_of(9, :quartet, 10)) == 0
}

// Tries every way to make sets of these kinds and tolerances.
fn can_make(sets: [(Kind, Int)], parts: [Size], curves: [Curve]) -> Bool {
  (kind, tolerance) = sets.first() else return true
  choices(parts, kind.parts).any(chosen => {
    spread_of(chosen, curves) <= tolerance
      and can_make(sets[1..], parts.filter(part => not chosen.has(part)), curves)
  })
}

test "no arrangement of the parts has more sets" (
  points: [(Level, Level); 10],
  kinds: (Kind, Kind),
  tolerances: (Level, Level),
  wants_first: Bool,
) {
  curves = curves_of(points)
  lineup = Lineup(curves, 2)
  wanted = circuit_of(9, kinds.1, max(tolerances.0, tolerances.1))
  draft = closest_draft([circuit_of(Int(wants_first), kinds.0, tolerances.0), wanted], lineup)

  var too_many = draft.sets.map(set => (set.kind, Int(set.tolerance)))
  too_many.grow_by(most_new_sets(draft, wanted, lineup) + 1, (wanted.kind, wanted.tolerance))
  expect too_many.sum(set => set.0.parts) > 10 or not can_make(too_many, every_part(10), curves)
}
