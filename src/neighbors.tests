import ./helpers { Level, curves_of, least_spread, spread_of }

test "a quartet's parts have to match each other, and not only the seed" {
  neighbors = Neighbors(Differences(helpers.on_a_line([0, -3, 3, 4, 5]), 1), 9)
  expect neighbors.closest_group(0, :quartet, 5, [true; 5])
    == Group { parts: [0, 2, 3, 4], spread: 5 }
  expect neighbors.closest_group(0, :quartet, 4, [true; 5]) is none
}

test "each group is the closest that's left" (
  points: [(Level, Level); 11],
  is_taken: [Bool; 3],
  kind: Kind,
  limit: Level,
  count: Level,
) {
  curves = curves_of(points)
  var is_spare = List.filled_by(curves.size, part => is_taken.get(part) != true)
  groups = Neighbors(Differences(curves, 2), limit).closest_groups(kind, limit, count, is_spare)

  for group in groups {
    expect group.parts.size == kind.parts and group.spread == spread_of(group.parts, curves)
    expect least_spread(is_spare, kind.parts, limit, curves) == group.spread
    for part in group.parts { expect replace(edit is_spare[part], false) }
  }

  expect groups.size <= count
  expect groups.size == count or least_spread(is_spare, kind.parts, limit, curves) is none
}
