import random
import ./drift { widest_offset }
import ./helpers

fn row_of(differences: Differences, part: Part) -> List<u32> {
  everyone = differences.columns(List.filled_by(differences.parts, other => Part(other)))
  var row = List<u32>()
  differences.to_each(part, everyone, u32.max_value(), edit row)
  row
}

fn compare_all(curves: [Curve], currents: Size) -> List<List<u32>> {
  differences = Differences(curves, currents)
  List.filled_by(curves.size, part => row_of(differences, Part(part)))
}

fn plain_compare_all(curves: [Curve]) -> List<List<u32>> {
  List.filled_by(curves.size, a => {
    List.filled_by(curves.size, b => u32(helpers.spread_of([a, b], curves)))
  })
}

test "finds the worst difference, at whichever current it is" {
  differences = Differences([[0, 0, 0], [5, -7, 1], [-9, 0, 2]], 3)
  expect row_of(differences, 0) == [0, 7, 9]
  expect row_of(differences, 1) == [7, 0, 14]
  expect differences.between(2, 1) == 14
}

test "the widest difference doesn't overflow" {
  expect Differences([[widest_offset], [-widest_offset]], 1).between(0, 1) == 2 * widest_offset
}

test "matches the plain version on each side of a block's end" {
  (parts, currents) = (each(0, 1, 31, 32, 33, 64, 65), each(1, 2, 7))
  widest = each(3, widest_offset)
  var rng = random.new(parts)
  curves = List.filled_by(parts, _ => {
    List.filled_by(currents, _ => Offset(rng.between(-widest, widest)))
  })

  expect compare_all(curves, currents) == plain_compare_all(curves)
}

test "matches the plain version on generated curves" (offsets: List<[Offset; 3]>) {
  curves: List<Curve> = offsets.map(curve => copy curve[..])
  expect compare_all(curves, 3) == plain_compare_all(curves)
}

test "a set's spread matches the plain version, however many strips a curve has" (seed: u16) {
  currents = 1 + Int(seed) % 25
  curves = helpers.scattered(seed, 4, currents, widest_offset / 2, widest_offset / 2)
  differences = Differences(curves, currents)
  expect differences.between(3, 1) == helpers.spread_of([1, 3], curves)
  expect differences.spread([2, 0, 3, 1]) == helpers.spread_of([0, 1, 2, 3], curves)
}
