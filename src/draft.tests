import ./helpers { on_a_line }

test "the closest sets are dealt to the tightest circuit, even if a looser one then goes short" {
  circuits = [
    Circuit { name: "loose", kind: :pair, sets: 3, tolerance: 50 },
    Circuit { name: "tight", kind: :pair, sets: each(1, 3), tolerance: 9 },
    Circuit { name: "other kind", kind: :quartet, sets: 1, tolerance: 9 },
  ]

  lineup = Lineup(on_a_line([0, 9, 100, 110, 200, 201]), 1)
  var draft = Draft(lineup)
  for first in [Part(0), 2, 4] {
    members = [first, first, first + 1, first + 1]
    draft.add(0, circuits[0], Group { members, spread: lineup.differences.spread(members) }, lineup)
  }

  draft.deal(circuits)
  expect draft.sets.map(set => (Int(set.circuit), Int(set.tolerance)))
    == [if circuits[1].sets == 1 { (0, 50) } else { (1, 9) }, (0, 50), (1, 9)]
}
