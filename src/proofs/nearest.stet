// Terms for the proof of the 16-bit search.
part of nearest

spec fn are_narrow(curves: [Curve]) -> Bool {
  every a in curves {
    every b in curves { difference(a, b) <= i16.max_value() }
  }
}

// The blocks have all of every curve, in order, and every difference fits in their 16 bits.
spec fn are_packed(curves: [Curve], blocks: [Block]) -> Bool {
  curves.size >= 2
    and are_narrow(curves)
    and blocks.size == curves.size.ceil_div(block_size)
    and every part, curve in curves {
      curve.size <= strip_size and has_curve(blocks[part / block_size], part % block_size, curve)
    }
}

spec fn is_low_half(halves: [u16; strip_size], curve: Curve) -> Bool {
  every current in 0..strip_size {
    halves[current] == offset_at(curve, current).floor_mod(1 << 16)
  }
}

spec fn lane_of(rows: [DifferenceLanes], part: Int) -> Int {
  if 0 <= part < rows.size * block_size { rows[part / block_size][part % block_size] } else { 0 }
}

// The rows only ever come down toward the answer.
spec fn are_high_enough(rows: [DifferenceLanes], curves: [Curve]) -> Bool {
  rows.size == curves.size.ceil_div(block_size) and every part in 0..curves.size {
    lane_of(rows, part) >= least_among(curves, part, curves.size)
  }
}

spec fn are_no_higher(rows: [DifferenceLanes], earlier: [DifferenceLanes]) -> Bool {
  rows.size == earlier.size
    and every part in 0..rows.size * block_size { lane_of(rows, part) <= lane_of(earlier, part) }
}

// The rows allow for every two parts of which the later one is in this block.
spec fn covers(rows: [DifferenceLanes], block: Int, curves: [Curve]) -> Bool {
  every a in 0..curves.size {
    every b in 0..curves.size {
      if a != b and max(a, b) / block_size == block {
        lane_of(rows, a) <= difference(curves[a], curves[b])
      }
    }
  }
}

// A part's lane allows for the others up to the end of its block, and those of earlier blocks allow
// for it.
spec fn covers_part(rows: [DifferenceLanes], part: Int, curves: [Curve]) -> Bool {
  0 <= part < curves.size and every other in 0..curves.size {
    (if other != part and other / block_size <= part / block_size {
      lane_of(rows, part) <= difference(curves[part], curves[other])
    })
      and (if other / block_size < part / block_size {
        lane_of(rows, other) <= difference(curves[part], curves[other])
      })
  }
}

proof fn low_bits_give_gap(low_a: u16, low_b: u16, a: Int, b: Int) {
  require low_a == a.floor_mod(1 << 16),
    low_b == b.floor_mod(1 << 16),
    max(a - b, b - a) <= i16.max_value()
  claim i16.wrap(low_a -% low_b).abs() == max(a - b, b - a)
}
