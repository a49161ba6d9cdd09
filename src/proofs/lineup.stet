// Lemmas for the lineup's search.
part of lineup

proof fn near_is_in_range(all: Differences, members: Members, part: Int, limit: Int, current: Int) {
  require every member in members { all.plain(member, part) <= limit }
  claim all.highest(members, current) - limit
    <= all.at(part, current)
    <= all.lowest(members, current) + limit
}

proof fn low_bits_are_in_range(low_offset: u16, low_start: u16, offset: Int, start: Int) {
  require low_offset == offset.floor_mod(1 << 16),
    low_start == start.floor_mod(1 << 16),
    start <= offset
  claim low_offset -% low_start <= offset - start
}

proof fn only_lowest_is_cleared(lanes: u32) {
  require lanes != 0
  claim every lane in 0..32 {
    has_bit32(lanes & u32(lanes - 1), lane)
      == (has_bit32(lanes, lane) and lane != lanes.trailing_zeros())
  }
}
