// The worst difference between curves, over all the test currents. It's computed when it's needed.
import ./drift { Curve, Offset }

// Four AVX2 vectors, which stay in registers while the currents go by.
pub const block_size = 32

type Row = [Offset; block_size]

// A part's index in the batch.
pub type Part = u32

// The parts of a set. A pair has each of its own twice, as in [a, a, b, b], so that one piece of
// code without branches serves both kinds.
pub type Members = [Part; 4]

pub const strip_size = 8

// Some of one curve, with a current in each lane. A curve's last strip is padded with zeros.
pub type Strip = [Offset; strip_size]

// `strips` has every part's first strip, then every part's second, and so on.
pub type Differences {
  pub readonly parts: Size,
  currents: Size,
  strips: List<Strip>,
  strips_per_part: u32,
}

pub fn Differences.new(curves: [Curve], currents: Size) -> Differences {
  strips_per_part = u32(currents.ceil_div(strip_size))
  var strips = List.filled(curves.size * strips_per_part, [Offset(0); strip_size])
  for part, curve in curves {
    for current, offset in curve {
      strips[current / strip_size * curves.size + part][current % strip_size] = offset
    }
  }

  Differences { parts: curves.size, currents, strips, strips_per_part }
}

pub inline fn Differences.between(self, a: Part, b: Part) -> u32 { @spread([a, a, b, b]) }

// Returns the worst difference between any two of the members.
pub inline fn Differences.spread(self, members: Members) -> u32 {
  var worst = @spread_in(members, 0)
  for strip in 1..@strips_per_part { worst = max(worst, @spread_in(members, strip)) }
  worst
}

inline fn Differences.spread_in(self, members: Members, strip: Size) -> u32 {
  (lowest, highest) = @extremes(members, strip)
  var worst: u32 = 0
  for k in 0..strip_size { worst = max(worst, (highest[k] - lowest[k]).abs()) }
  worst
}

// Returns the members' lowest and highest offsets, at each of one strip's currents.
pub inline fn Differences.extremes(self, members: Members, strip: Size) -> (Strip, Strip) {
  strips = @strips[strip * @parts..]
  (a, b, c, d) = (members[0], members[1], members[2], members[3])
  var lowest = [Offset(0); strip_size], highest = [Offset(0); strip_size]
  for k in 0..strip_size {
    lowest[k] = min(min(strips[a][k], strips[b][k]), min(strips[c][k], strips[d][k]))
    highest[k] = max(max(strips[a][k], strips[b][k]), max(strips[c][k], strips[d][k]))
  }

  (lowest, highest)
}

// Some parts' curves, with a part in each lane. Each block of parts has a row for each current, and
// the last block is padded with zeros.
pub type Columns { rows: List<Row>, parts: Size }

pub fn Differences.columns(self, parts: [Part]) -> Columns {
  var rows = List.filled(parts.size.ceil_div(block_size) * @currents, [Offset(0); block_size])
  for at, part in parts {
    for current, edit row in rows.chunk(at / block_size, @currents) {
      row[at % block_size] = @offset(part, current)
    }
  }

  Columns { rows, parts: parts.size }
}

inline fn Differences.offset(self, part: Part, current: Size) -> Offset {
  @strips[current / strip_size * @parts + part][current % strip_size]
}

// Fills `found` with the difference from `part` to each of the others, or `ceiling` if that's less.
pub fn Differences.to_each(self, part: Part, others: Columns, ceiling: u32, edit found: List<u32>) {
  curve = List.filled_by(@currents, current => @offset(part, current))
  found.grow_to(others.parts.round_up(block_size), 0)
  compare(curve, others.rows, ceiling, edit found)
  found.truncate(others.parts)
}

simd fn compare(curve: [Offset], rows: [Row], ceiling: u32, edit found: [u32]) {
  for block in 0..rows.size / curve.size {
    others = rows.chunk(block, curve.size)
    var worst = [u32(0); block_size]
    for current, offset in curve {
      for lane in 0..block_size {
        worst[lane] = max(worst[lane], (others[current][lane] - offset).abs())
      }
    }

    edit results = found.chunk(block, block_size)
    for lane in 0..block_size { results[lane] = min(worst[lane], ceiling) }
  }
}

// A row for each current of the first strip, with the low 16 bits of one part's offset in each
// lane. Offsets that are close are also close in those bits, and a vector holds twice as many.
pub type Block = [[u16; block_size]; strip_size]

pub fn blocks_of(curves: [Curve], parts: [Part]) -> List<Block> {
  var blocks = List.filled(parts.size.ceil_div(block_size), [[u16(0); block_size]; strip_size])
  for at, part in parts {
    for current, offset in curves[part].first_items(strip_size) {
      blocks[at / block_size][current][at % block_size] = u16.wrap(offset)
    }
  }

  blocks
}
