import ./helpers { scattered, spread_of }

test "a search passes every part that's near all the members, at any scale" (seed: u16) {
  (unit, currents) = ([1, 4096, 1_000_000][seed % 3], 1 + Int(seed) % 11)
  curves = scattered(seed, 100, currents, 40 * unit, 5 * unit)
  lineup = Lineup(curves, currents)
  run = lineup.parts[seed % 97..]
  members = [run[0], run[0], run[1], run[3]]
  limit = Int(seed) % 23 * unit

  var among = lineup.all_parts(), found = List<Part>()
  among.put(members[2], false, lineup)
  lineup.each_near(members, limit, among, part => found.push(part))

  expect among.size == 99 and not found.has(members[2])
  for part in among.list(lineup) {
    expect found.has(part) or members.any(member => spread_of([member, part], curves) > limit)
  }
}
