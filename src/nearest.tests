import ./drift { Offset, widest_offset }
import ./helpers { on_a_line, scattered }

test "matches the plain version on each side of a block's end" {
  (parts, currents) = (each(0, 1, 2, 31, 32, 33, 64, 65, 130), each(1, 7, 8, 9))
  curves = scattered(parts, parts, currents, each(3, 15_000, widest_offset / 2), 2000)
  expect find(curves, currents) == plain_find(curves, currents)
}

test "a difference is exact on each side of the most that 16 bits hold" {
  (low, difference) = (each(-70_000, -5, 65_000), each(32_767, 32_768, 32_769, 65_536))
  expect find(on_a_line([Offset(low), Offset(low + difference)]), 1) == [u32(difference); 2]
}
