import ./helpers { on_a_line }

const list = """
  instrument,units,circuit,kind,sets,tolerance_uv
  Voice,2,VCO,pair,2,50
  Fuzz,1,Input,pair,1,50
  Voice,2,VCA,pair,1,50
  """

fn pair(circuit: Size, a: Size, b: Size, spread: Int = 0) -> MatchedSet {
  MatchedSet { circuit, parts: [a, b], spread }
}

test "sets are dealt closest first, and a tie goes to the earliest tray position" {
  (best, early, late, worst) =
    (pair(0, 8, 9, 1), pair(0, 7, 2, 5), pair(0, 3, 4, 5), pair(0, 0, 1, 9))
  (input, close, wide) = (pair(1, 5, 6), pair(2, 12, 13), pair(2, 10, 11, 3))
  expect deal([wide, late, worst, input, early, close, best], [2, 1], orders.parse(list))
    == [[[best, late, close], [early, worst, wide]], [[input]]]
}

// Each number is a circuit, which gets a pair of parts that nothing else has.
fn missing_with(units: [List<List<Size>>]) -> List<Int>? {
  var parts: Size = 0
  proposed = units.map(kits => kits.map(kit => kit.map(circuit => {
    parts += 2
    pair(circuit, parts - 2, parts - 1)
  })))

  certify(proposed, orders.parse(list), on_a_line([0; 20]))?.missing
}

test "whole units pass, and the shortage is counted in units" {
  expect missing_with([[[0, 0, 2], [0, 0, 2]], [[1]]]) is some([0, 0])
  expect missing_with([[[0, 0, 2]], []]) is some([1, 1])
  expect missing_with([[], []]) is some([2, 1])
}

test "a unit with a set too few or too many, or another instrument's, is refused" {
  expect missing_with([[[0, 2]], []]) is none
  expect missing_with([[[0, 0, 0, 2], [0, 2]], []]) is none
  expect missing_with([[[0, 0, 1, 2]], []]) is none
  expect missing_with([[[0, 0, 2, 3]], []]) is none
  expect missing_with([[], [[]]]) is none
}

test "a unit that wasn't ordered, or an instrument that's left out, is refused" {
  expect missing_with([[], [[1], [1]]]) is none
  expect missing_with([[]]) is none
}

test "a part that's in two units is refused" {
  voice: Kit = [pair(0, 0, 1), pair(0, 2, 3), pair(2, 4, 5)]
  other = each(5, 7)
  kits = certify([[voice], [[pair(1, 6, other)]]], orders.parse(list), on_a_line([0; 8]))
  expect (kits is none) == (other == 5)
}
