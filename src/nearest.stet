// Finds the worst difference between every two curves, and keeps the smallest for each part.
//
// That tells a search which parts can't be in a close set. A table of all the differences would
// take longer to read than they take to compute again.
part proofs/nearest

import parallel
import ./differences {
  Block, Columns, Differences, Part, block_size, blocks_of, has_curve, strip_size,
}
import ./drift { Curve }
import ./plain { difference, gap, offset_at, worst_gap }

// What a part gets if it's the only one.
const alone = u32.max_value()

// A Part has 32 bits. With no more currents than that, the size of a table of both fits in an Int.
const most_parts = 1 << 32
pub const most_currents = 1 << 32

const most_jobs = 16
const least_blocks_per_job = 4

// A difference for each of a block's parts.
type DifferenceLanes = [u16; block_size]

// A part's least difference from any other among the first `count`.
spec fn least_among(curves: [Curve], part: Int, count: Int) -> Int {
  require 0 <= part < curves.size, count <= curves.size
  claim 0 <= result <= alone
  claim every other in 0..count {
    other == part or result <= difference(curves[part], curves[other])
  }

  claim result == alone or any other in 0..count {
    other != part and result == difference(curves[part], curves[other])
  }

  if count <= 0 { return alone }
  earlier = least_among(curves, part, count - 1)
  if count - 1 == part {
    earlier
  } else {
    min(earlier, difference(curves[part], curves[count - 1]))
  }
}

spec fn are_nearest(found: [u32], curves: [Curve]) -> Bool {
  found.size == curves.size
    and every part, least in found { least == least_among(curves, part, curves.size) }
}

fn plain_find(curves: [Curve], currents: Size) -> List<u32> {
  require 0 < currents <= most_currents, curves.size <= most_parts
  require every curve in curves { curve.size == currents }
  claim are_nearest(result, curves)

  List.filled_by(curves.size, part => {
    var least = alone
    for other, curve in curves {
      invariant least == least_among(curves, part, other)

      var worst: u32 = 0
      for current in 0..currents {
        invariant worst == worst_gap(curves[part], curve, current)

        worst = max(worst, (curve[current] - curves[part][current]).abs())
      }

      if other != part { least = min(least, worst) }
    }

    least
  })
}

// Returns each part's difference from the other part that's nearest to it.
pub fn find(curves: [Curve], currents: Size) -> List<u32> {
  require 0 < currents <= most_currents, curves.size <= most_parts
  require every curve in curves { curve.size == currents }
  claim same as plain_find
  claim result.size == curves.size
  claim every part, least in result {
    every other, curve in curves { other == part or least <= difference(curves[part], curve) }
  }

  if curves.size < 2 { return List.filled(curves.size, alone) }
  if currents <= strip_size and fit_in_16_bits(curves) {
    find_narrow(curves)
  } else {
    find_wide(Differences(curves, currents))
  }
}

// Returns whether every difference does, which is usual for bipolar parts.
fn fit_in_16_bits(curves: [Curve]) -> Bool {
  proved require every curve in curves { curve.size == curves[0].size }
  claim if result { are_narrow(curves) }

  var lowest = curves[0][0], highest = lowest
  for curve in curves {
    for offset in curve {
      (lowest, highest) = (min(lowest, offset), max(highest, offset))
    }
  }

  prove every curve in curves {
    every offset in curve { lowest <= offset <= highest }
  }

  highest - lowest <= i16.max_value()
}

fn find_wide(all: Differences) -> List<u32> {
  proved require all.parts <= most_parts
  claim never panics
  claim are_nearest(result, all.curves)

  everyone = all.columns(List.filled_by(all.parts, part => Part(part)))
  var found = List.filled(all.parts, alone)
  found.parallel_chunks(block_size, (first, edit block) => {
    var row = List<u32>()
    for at in 0..block.size {
      block[at] = least_for(Part(first + at), all, everyone, edit row)
    }
  })

  found
}

// `row` is scratch space.
fn least_for(part: Part, all: Differences, everyone: Columns, edit row: List<u32>) -> u32 {
  require part < all.parts
  proved require everyone.curves == all.curves, everyone.currents == all.currents
  claim never panics
  claim result == least_among(all.curves, part, all.parts)

  all.to_each(part, everyone, alone, edit row)
  row[part] = alone
  least_of(row)
}

simd fn least_of(row: [u32]) -> u32 {
  claim row.all(each => result <= each) and (result == alone or row.has(result))

  var least = alone
  for each in row { least = min(least, each) }
  least
}

fn find_narrow(curves: [Curve]) -> List<u32> {
  proved require 2 <= curves.size <= most_parts
  proved require are_narrow(curves), curves.all(curve => curve.size <= strip_size)
  claim are_nearest(result, curves)

  blocks = blocks_of(curves, List.filled_by(curves.size, part => Part(part)))
  prove are_packed(curves, blocks)
  jobs = min(most_jobs, blocks.size.ceil_div(least_blocks_per_job))
  shares = parallel.filled_by(jobs, job => compare_share(job, jobs, blocks, curves))

  var least = highest_rows(curves)
  for share in shares {
    invariant are_high_enough(least, curves)

    lower(edit least, share)
  }

  prove every block in 0..blocks.size { covers(least, block, curves) } by {
    prove covers(shares[block % jobs], block, curves) and are_no_higher(least, shares[block % jobs])
  }

  prove every a in 0..curves.size {
    every b in 0..curves.size {
      a == b or lane_of(least, a) <= difference(curves[a], curves[b])
    }
  } by {
    prove covers(least, max(a, b) / block_size, curves)
  }

  List.filled_by(curves.size, part => u32(least[part / block_size][part % block_size]))
}

fn highest_rows(curves: [Curve]) -> List<DifferenceLanes> {
  proved require curves.size >= 2, are_narrow(curves)
  claim are_high_enough(result, curves)

  List.filled(curves.size.ceil_div(block_size), [u16.max_value(); block_size])
}

// A later block has more to be compared with, so the jobs take turns.
fn compare_share(job: Size, jobs: Size, blocks: [Block], curves: [Curve]) -> List<DifferenceLanes> {
  require jobs > 0
  proved require are_packed(curves, blocks)
  claim are_high_enough(result, curves)
  claim every block in 0..blocks.size {
    if block % jobs == job { covers(result, block, curves) }
  }

  var least = highest_rows(curves)
  for block in 0..blocks.size {
    if block % jobs == job { compare_block(block, blocks, curves, edit least) }
  }

  least
}

// Compares each part in the block `last` with every other up to there, and lowers `least` for both.
simd fn compare_block(last: Size, blocks: [Block], curves: [Curve], edit least: [DifferenceLanes]) {
  require last < blocks.size == least.size
  proved require are_packed(curves, blocks), are_high_enough(least, curves)
  claim are_high_enough(least, curves), are_no_higher(least, old least), covers(least, last, curves)

  parts = min(block_size, curves.size - last * block_size)
  for own_lane in 0..parts {
    invariant every done in last * block_size..last * block_size + own_lane {
      covers_part(least, done, curves)
    }

    var curve = [u16(0); strip_size]
    for current in 0..strip_size { curve[current] = blocks[last][current][own_lane] }

    part = last * block_size + own_lane
    var own_block = compare(curve, part, last, blocks, curves)
    own_block[own_lane] = u16.max_value()
    own_block[parts..].fill(u16.max_value())

    own = compare_earlier(curve, part, blocks, curves, edit least)
    spec answer = least_among(curves, part, curves.size)
    var nearest = least[last][own_lane]
    for lane in 0..block_size {
      invariant answer <= nearest <= least[last][own_lane]
      invariant every done in 0..lane { nearest <= min(own[done], own_block[done]) }

      nearest = min(nearest, min(own[lane], own_block[lane]))
    }

    prove every other in 0..curves.size {
      if other != part and other / block_size <= last {
        nearest <= difference(curves[part], curves[other])
      }
    } by {
      prove nearest <= min(own[other % block_size], own_block[other % block_size])
    }

    spec lowered = least
    least[last][own_lane] = nearest
    prove every other in 0..least.size * block_size {
      lane_of(least, other) == if other == part { nearest } else { lane_of(lowered, other) }
    }
  }
}

// Lowers `least` for the blocks before a part's own, and returns its least difference in each lane.
inline fn compare_earlier(
  curve: [u16; strip_size],
  part: Size,
  blocks: [Block],
  curves: [Curve],
  edit least: [DifferenceLanes],
) -> DifferenceLanes {
  proved require are_packed(curves, blocks),
    part < curves.size and is_low_half(curve, curves[part]),
    are_high_enough(least, curves)
  claim are_high_enough(least, curves), are_no_higher(least, old least)
  claim every lane in 0..block_size { result[lane] >= least_among(curves, part, curves.size) }
  claim every other in 0..part / block_size * block_size {
    max(result[other % block_size], lane_of(least, other))
      <= difference(curves[part], curves[other])
  }

  var own = [u16.max_value(); block_size]
  for block in 0..part / block_size {
    invariant are_high_enough(least, curves), are_no_higher(least, old least)

    worst = compare(curve, part, block, blocks, curves)
    spec before = least
    lower_row(edit own, worst)
    lower_row(edit least[block], worst)
    prove every other in 0..least.size * block_size {
      lane_of(least, other)
        == if other / block_size == block {
          min(lane_of(before, other), difference(curves[part], curves[other]))
        } else {
          lane_of(before, other)
        }
    }
  }

  own
}

// A difference that fits in 16 bits can be found from the offsets' low 16 bits.
inline fn compare(
  curve: [u16; strip_size],
  part: Size,
  block: Size,
  blocks: [Block],
  curves: [Curve],
) -> DifferenceLanes {
  proved require are_packed(curves, blocks), part < curves.size and is_low_half(curve, curves[part])
  claim every lane in 0..block_size {
    if curves.get(block * block_size + lane) is some(other) {
      result[lane] == difference(curves[part], other)
    }
  }

  rows = blocks[block]

  var worst = [u16(0); block_size]
  for current in 0..strip_size {
    invariant every lane in 0..block_size {
      if curves.get(block * block_size + lane) is some(other) {
        worst[lane] == worst_gap(curves[part], other, current)
      }
    }

    prove every lane in 0..block_size {
      if curves.get(block * block_size + lane) is some(other) {
        i16.wrap(rows[current][lane] -% curve[current]).abs() == gap(curves[part], other, current)
      }
    } by {
      low_bits_give_gap(
        rows[current][lane],
        curve[current],
        offset_at(curves[block * block_size + lane], current),
        offset_at(curves[part], current),
      )
    }

    for lane in 0..block_size {
      worst[lane] = max(worst[lane], i16.wrap(rows[current][lane] -% curve[current]).abs())
    }
  }

  worst
}

simd fn lower(edit rows: [DifferenceLanes], others: [DifferenceLanes]) {
  require rows.size == others.size
  claim every part in 0..rows.size * block_size {
    lane_of(rows, part) == min(lane_of(old rows, part), lane_of(others, part))
  }

  for block, other in others { lower_row(edit rows[block], other) }
}

inline fn lower_row(edit row: DifferenceLanes, other: DifferenceLanes) {
  claim every lane in 0..block_size { row[lane] == min((old row)[lane], other[lane]) }

  for lane in 0..block_size { row[lane] = min(row[lane], other[lane]) }
}
