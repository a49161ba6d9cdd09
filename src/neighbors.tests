import ./drift { Curve }
import ./helpers { every_part, scattered, spread_of }

fn Neighbors.list_of(self, part: Size) -> List<Size> {
  span = @spans[part]
  List.filled_by(span.count(), at => Size(@at(span.start() + at)))
}

fn plain_list(part: Size, reach: Int, curves: [Curve]) -> List<Size> {
  every_part(curves.size)
    .filter(other => other != part and spread_of([part, other], curves) <= reach)
    .sorted_by(other => spread_of([part, other], curves))
}

test "a list has the parts within reach, nearest first and then by number" (seed: u16) {
  (unit, currents) = ([1, 4096, 1_000_000][seed % 3], 1 + Int(seed) % 11)
  curves = scattered(seed, 300, currents, 40 * unit, 5 * unit)
  reach = Int(seed) % 47 * unit
  neighbors = Neighbors(Lineup(curves, currents), u32(reach))
  for part in 0..300 by 23 {
    expect neighbors.list_of(part) == plain_list(part, reach, curves)
  }
}
