import ./helpers { Level, curves_of, least_spread, spread_of }

test "a quartet's parts have to match each other, and not only the seed" {
  lineup = Lineup(helpers.on_a_line([0, -3, 3, 4, 5]), 1)
  var nearby = Nearby {}
  expect nearby.closest_group(lineup, 0, :quartet, 5, lineup.all_parts())
    == Group { members: [0, 2, 3, 4], spread: 5 }
  expect nearby.closest_group(lineup, 0, :quartet, 4, lineup.all_parts()) is none
}

test "each group is the closest that's left" (
  points: [(Level, Level); 11],
  is_taken: [Bool; 3],
  kind: Kind,
  limit: Level,
  count: Level,
  likely_spread: Level,
) {
  curves = curves_of(points)
  var is_spare = List.filled_by(curves.size, part => is_taken.get(part) != true)
  lineup = Lineup(curves, 2)
  var spares = lineup.no_parts()
  for part, spare in is_spare { spares.put(Part(part), spare, lineup) }
  groups = closest_groups(lineup, kind, limit, count, spares, likely_spread)

  for group in groups {
    expect group.parts().size == kind.parts and group.spread == spread_of(group.parts(), curves)
    expect least_spread(is_spare, kind.parts, limit, curves) == Int(group.spread)
    for part in group.parts() { expect replace(edit is_spare[part], false) }
  }

  expect groups.size <= count
  expect groups.size == count or least_spread(is_spare, kind.parts, limit, curves) is none
}
