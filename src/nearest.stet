// Finds the worst difference between every two curves, and keeps the smallest for each part.
//
// That tells a search which parts can't be in a close set. A table of all the differences would
// take longer to read than they take to compute again.
import parallel
import ./differences { Block, Differences, Part, block_size, blocks_of, strip_size }
import ./drift { Curve }

// What a part gets if it's the only one.
const alone = u32.max_value()

const most_jobs = 16
const least_blocks_per_job = 4

type Row = [u16; block_size]

fn plain_find(curves: [Curve], currents: Size) -> List<u32> {
  require currents > 0, every curve in curves { curve.size == currents }

  List.filled_by(curves.size, part => {
    var least = alone
    for other, curve in curves {
      var worst: u32 = 0
      for current in 0..currents {
        worst = max(worst, (curve[current] - curves[part][current]).abs())
      }

      if other != part { least = min(least, worst) }
    }

    least
  })
}

// Returns each part's difference from the other part that's nearest to it.
pub fn find(curves: [Curve], currents: Size) -> List<u32> {
  require currents > 0, every curve in curves { curve.size == currents }
  tested claim same as plain_find

  if curves.size < 2 { return List.filled(curves.size, alone) }
  if currents <= strip_size and fit_in_16_bits(curves) {
    find_narrow(curves)
  } else {
    find_wide(Differences(curves, currents))
  }
}

// Returns whether every difference does, which is usual for bipolar parts.
fn fit_in_16_bits(curves: [Curve]) -> Bool {
  var lowest = curves[0][0], highest = lowest
  for curve in curves {
    for offset in curve {
      (lowest, highest) = (min(lowest, offset), max(highest, offset))
    }
  }

  highest - lowest <= i16.max_value()
}

fn find_wide(all: Differences) -> List<u32> {
  parts = List.filled_by(all.parts, part => Part(part))
  everyone = all.columns(parts)
  parallel
    .filled_by(parts.size.ceil_div(block_size), block => {
      var row = List<u32>()
      parts.chunk_up_to(block, block_size).map(part => {
        all.to_each(part, everyone, alone, edit row)
        row[part] = alone
        least_of(row)
      })
    })
    .flatten()
}

simd fn least_of(row: [u32]) -> u32 {
  var least = alone
  for difference in row { least = min(least, difference) }
  least
}

fn find_narrow(curves: [Curve]) -> List<u32> {
  blocks = blocks_of(curves, List.filled_by(curves.size, part => Part(part)))
  least = parallel.fold(
    blocks.size,
    min(most_jobs, blocks.size.ceil_div(least_blocks_per_job)),
    List.filled(blocks.size, [u16.max_value(); block_size]),
    (edit rows, turn) => {
      // A later block has more to be compared with, so each job gets early and late ones.
      block = if turn % 2 == 0 { turn / 2 } else { blocks.size - 1 - turn / 2 }
      parts = min(block_size, curves.size - block * block_size)
      compare_last_block(blocks[..block + 1], parts, edit rows[..block + 1])
    },
    (edit rows, take others) => lower(edit rows, others),
  )

  List.filled_by(curves.size, part => u32(least[part / block_size][part % block_size]))
}

// Compares each of the `parts` in the last block with every other, and lowers `least` for both.
simd fn compare_last_block(blocks: [Block], parts: Size, edit least: [Row]) {
  require 0 < blocks.size == least.size, parts <= block_size

  last = blocks.size - 1
  for own_lane in 0..parts {
    var curve = [u16(0); strip_size]
    for current in 0..strip_size { curve[current] = blocks[last][current][own_lane] }

    var own_block = compare(curve, blocks[last])
    own_block[own_lane] = u16.max_value()
    own_block[parts..].fill(u16.max_value())

    var own = [u16.max_value(); block_size]
    for block in 0..last {
      worst = compare(curve, blocks[block])
      for lane in 0..block_size { own[lane] = min(own[lane], worst[lane]) }
      for lane in 0..block_size { least[block][lane] = min(least[block][lane], worst[lane]) }
    }

    var nearest = least[last][own_lane]
    for lane in 0..block_size { nearest = min(nearest, min(own[lane], own_block[lane])) }
    least[last][own_lane] = nearest
  }
}

// A difference that fits in 16 bits can be found from the offsets' low 16 bits.
inline fn compare(curve: [u16; strip_size], block: Block) -> Row {
  var worst = [u16(0); block_size]
  for current in 0..strip_size {
    for lane in 0..block_size {
      worst[lane] = max(worst[lane], i16.wrap(block[current][lane] -% curve[current]).abs())
    }
  }

  worst
}

simd fn lower(edit rows: [Row], others: [Row]) {
  for block, other in others {
    for lane in 0..block_size { rows[block][lane] = min(rows[block][lane], other[lane]) }
  }
}
