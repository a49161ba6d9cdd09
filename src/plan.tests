const curves: List<Curve> = [[0, 0], [10, -10], [5, 5], [0, 10], [0, 11], [3, 3]]

const circuits: List<Circuit> = [
  Circuit { name: "VCO", kind: :pair, sets: 2, tolerance: 10 },
  Circuit { name: "VCA", kind: :quartet, sets: 1, tolerance: 20 },
]

fn set_of(circuit: Size, parts: [Size], spread: Int) -> MatchedSet {
  MatchedSet { circuit, parts, spread }
}

fn is_refused(sets: [MatchedSet]) -> Bool { certify(sets, circuits, curves) is none }

test "sets that are exactly at their tolerance pass, and the shortage is counted" {
  sets = [set_of(1, [0, 1, 2, 3], 20), set_of(0, [4, 5], 8)]
  expect certify(sets, circuits, curves) is some(plan) and plan.missing == [1, 0]
  expect certify([], circuits, curves) is some(empty) and empty.missing == [2, 1]
}

test "a set that's a microvolt over, at one current, is refused" {
  expect is_refused([set_of(0, [0, 4], 11)])

  // Each of these parts is close enough to the first.
  expect is_refused([set_of(1, [0, 1, 2, 4], 21)])
}

test "a wrong spread is refused" { expect is_refused([set_of(0, [0, 2], each(4, 6))]) }

test "a part that's used twice is refused" {
  expect is_refused([set_of(0, [0, 0], 0)])
  expect is_refused([set_of(0, [0, 2], 5), set_of(0, [5, 2], 2)])
}

test "a set of the wrong size, one too many, and unknown numbers are refused" {
  expect is_refused([set_of(1, [0, 2], 5)])
  expect is_refused([set_of(0, [0, 1], 10), set_of(0, [2, 5], 2), set_of(0, [3, 4], 1)])
  expect is_refused([set_of(2, [0, 2], 5)]) and is_refused([set_of(0, [0, 6], 0)])
}
