// The worst difference between curves, over all the test currents. It's computed when it's needed.
import ./drift { Curve, Offset }
import ./plain { difference, offset_at, worst_gap }

// Four AVX2 vectors, which stay in registers while the currents go by.
pub const block_size = 32

// The offsets of a block's parts at one current.
type OffsetLanes = [Offset; block_size]

// A part's index in the batch.
pub type Part = u32

// The parts of a set. A pair has each of its own twice, as in [a, a, b, b], so that one piece of
// code without branches serves both kinds.
pub type Members = [Part; 4]

pub const strip_size = 8

// Some of one curve, with a current in each lane. A curve's last strip is padded with zeros.
pub type Strip = [Offset; strip_size]

// `strips` has every part's first strip, then every part's second, and so on.
pub type Differences {
  pub readonly parts: Size,
  pub readonly currents: Size,
  strips: List<Strip>,
  strips_per_part: u32,
  pub readonly curves: ProofOnly<List<Curve>>,
}
  claim @curves.size == @parts and every curve in @curves { curve.size == @currents }
  claim @currents > 0
    and @strips_per_part == @currents.ceil_div(strip_size)
    and @strips.size == @parts * @strips_per_part
  claim every part in 0..@parts {
    every strip in 0..@strips_per_part {
      @strips.get(strip * @parts + part) is some(lanes) and is_strip(lanes, @curves[part], strip)
    }
  }

spec fn is_strip(lanes: Strip, curve: Curve, strip: Int) -> Bool {
  every k in 0..strip_size { lanes[k] == offset_at(curve, strip * strip_size + k) }
}

pub fn Differences.new(curves: [Curve], currents: Size) -> Differences {
  require currents > 0, every curve in curves { curve.size == currents }
  claim result.curves == curves and result.currents == currents

  strips_per_part = u32(currents.ceil_div(strip_size))
  strips = List.filled_by(
    curves.size * strips_per_part,
    at => strip_of(curves[at % curves.size], at / curves.size),
  )

  Differences { parts: curves.size, currents, strips, strips_per_part, curves: proof_only(curves) }
}

inline fn strip_of(curve: Curve, strip: Size) -> Strip {
  claim is_strip(result, curve, strip)

  var lanes = [Offset(0); strip_size]
  for k in 0..strip_size { lanes[k] = curve.get(strip * strip_size + k) else 0 }
  lanes
}

// A part that isn't in the batch has no readings.
pub spec fn Differences.curve(self, part: Int) -> Curve {
  if 0 <= part < @curves.size { @curves[part] } else { [] }
}

pub spec fn Differences.plain(self, a: Int, b: Int) -> Int { difference(@curve(a), @curve(b)) }

pub spec fn Differences.plain_spread(self, members: Members) -> Int {
  (a, b, c, d) = (members[0], members[1], members[2], members[3])
  max(
    max(max(@plain(a, b), @plain(a, c)), max(@plain(a, d), @plain(b, c))),
    max(@plain(b, d), @plain(c, d)),
  )
}

// These three are about the offsets at one current.
pub spec fn Differences.lowest(self, members: Members, current: Int) -> Int {
  min(
    min(@at(members[0], current), @at(members[1], current)),
    min(@at(members[2], current), @at(members[3], current)),
  )
}

pub spec fn Differences.highest(self, members: Members, current: Int) -> Int {
  max(
    max(@at(members[0], current), @at(members[1], current)),
    max(@at(members[2], current), @at(members[3], current)),
  )
}

pub spec fn Differences.at(self, part: Int, current: Int) -> Int {
  offset_at(@curve(part), current)
}

pub inline fn Differences.between(self, a: Part, b: Part) -> u32 {
  claim result == @plain(a, b)

  @spread([a, a, b, b])
}

// Returns the worst difference between any two of the members.
pub inline fn Differences.spread(self, members: Members) -> u32 {
  claim result == @plain_spread(members)
  claim every part in members { part < @parts }

  spec are_known = every part in members { part < @parts }
  var worst = @spread_in(members, 0)
  for strip in 1..@strips_per_part {
    invariant if are_known { @is_widest(members, worst, 0, strip * strip_size) }
    invariant every part in members { (strip - 1) * @parts + part < @strips.size }

    worst = max(worst, @spread_in(members, strip))
  }

  proof widest_is_spread(self, members, worst, @strips_per_part * strip_size)
  worst
}

// `worst` is the most that the members' offsets span at any of a range of currents.
spec fn Differences.is_widest(self, members: Members, worst: Int, from: Int, to: Int) -> Bool {
  (every current in from..to { @width(members, current) <= worst })
    and any current in from..to { @width(members, current) == worst }
}

spec fn Differences.width(self, members: Members, current: Int) -> Int {
  @highest(members, current) - @lowest(members, current)
}

proof fn widest_is_spread(all: Differences, members: Members, worst: Int, currents: Int) {
  require currents >= all.currents, all.is_widest(members, worst, 0, currents)
  claim worst == all.plain_spread(members)

  prove every a in members {
    every b in members { all.plain(a, b) <= worst }
  }
}

inline fn Differences.spread_in(self, members: Members, strip: Size) -> u32 {
  claim every part in members { strip * @parts + part < @strips.size }
  claim if every part in members { part < @parts } {
    @is_widest(members, result, strip * strip_size, (strip + 1) * strip_size)
  }

  (lowest, highest) = @extremes(members, strip)
  var worst: u32 = 0
  for k in 0..strip_size { worst = max(worst, (highest[k] - lowest[k]).abs()) }
  worst
}

// Returns the members' lowest and highest offsets, at each of one strip's currents.
pub inline fn Differences.extremes(self, members: Members, strip: Size) -> (Strip, Strip) {
  claim every part in members { strip * @parts + part < @strips.size }
  claim if every part in members { part < @parts } {
    every k in 0..strip_size {
      result.0[k] == @lowest(members, strip * strip_size + k)
        and result.1[k] == @highest(members, strip * strip_size + k)
    }
  }

  strips = @strips[strip * @parts..]
  (a, b, c, d) = (members[0], members[1], members[2], members[3])
  var lowest = [Offset(0); strip_size], highest = [Offset(0); strip_size]
  for k in 0..strip_size {
    lowest[k] = min(min(strips[a][k], strips[b][k]), min(strips[c][k], strips[d][k]))
    highest[k] = max(max(strips[a][k], strips[b][k]), max(strips[c][k], strips[d][k]))
  }

  (lowest, highest)
}

// Some parts' curves, with a part in each lane. Each block of parts has a row for each current, and
// the last block is padded with zeros.
pub type Columns {
  rows: List<OffsetLanes>,
  parts: Size,
  pub readonly currents: Size,
  pub readonly curves: ProofOnly<List<Curve>>,
}
  claim @curves.size == @parts and every curve in @curves { curve.size == @currents }
  claim @rows.size == @parts.ceil_div(block_size) * @currents
  claim every at, curve in @curves { is_column(@rows, at / block_size, at % block_size, curve) }

spec fn is_column(rows: [OffsetLanes], block: Int, lane: Int, curve: Curve) -> Bool {
  every current, offset in curve {
    rows.get(block * curve.size + current) is some(row) and row.get(lane) == offset
  }
}

pub fn Differences.columns(self, parts: [Part]) -> Columns {
  require parts.size <= @parts, parts.all(part => part < @parts)
  claim never panics
  claim result.curves == parts.map(part => @curve(part)) and result.currents == @currents

  rows = List.filled_by(
    parts.size.ceil_div(block_size) * @currents,
    at => @row(parts, at / @currents, at % @currents),
  )
  Columns {
    rows,
    parts: parts.size,
    currents: @currents,
    curves: proof_only(parts.map(part => @curve(part))),
  }
}

inline fn Differences.row(self, parts: [Part], block: Size, current: Size) -> OffsetLanes {
  proved require parts.all(part => part < @parts),
    block * block_size < parts.size,
    current < @currents
  claim never panics
  claim every lane in 0..block_size {
    if parts.get(block * block_size + lane) is some(part) { result[lane] == @at(part, current) }
  }

  var row = [Offset(0); block_size]
  for lane, part in parts.chunk_up_to(block, block_size) { row[lane] = @offset(part, current) }
  row
}

inline fn Differences.offset(self, part: Part, current: Size) -> Offset {
  claim if part < @parts { result == @at(part, current) }

  @strips[current / strip_size * @parts + part][current % strip_size]
}

// Fills `found` with the difference from `part` to each of the others, or `ceiling` if that's less.
pub fn Differences.to_each(self, part: Part, others: Columns, ceiling: u32, edit found: List<u32>) {
  require part < @parts, others.currents == @currents
  claim never panics
  claim found.size == others.curves.size
  claim every at, other in others.curves {
    found[at] == min(difference(@curve(part), other), ceiling)
  }

  curve = List.filled_by(@currents, current => @offset(part, current))
  found.grow_to(others.parts.round_up(block_size), 0)
  compare(curve, others, ceiling, edit found)
  found.truncate(others.parts)
}

simd fn compare(curve: [Offset], others: Columns, ceiling: u32, edit found: [u32]) {
  proved require 0 < curve.size == others.currents, found.size >= others.parts.round_up(block_size)
  claim never panics
  claim every at, other in others.curves {
    found.get(at) is some(worst) and worst == min(difference(curve, other), ceiling)
  }

  for block in 0..others.rows.size / curve.size {
    worst = compare_block(curve, others, block)
    edit results = found.chunk(block, block_size)
    for lane in 0..block_size { results[lane] = min(worst[lane], ceiling) }
  }
}

inline fn compare_block(curve: [Offset], others: Columns, block: Size) -> [u32; block_size] {
  proved require curve.size == others.currents, block * block_size < others.parts
  claim never panics
  claim every lane in 0..block_size {
    if others.curves.get(block * block_size + lane) is some(other) {
      result[lane] == difference(curve, other)
    }
  }

  rows = others.rows.chunk(block, curve.size)
  var worst = [u32(0); block_size]
  for current, offset in curve {
    invariant every lane in 0..block_size {
      if others.curves.get(block * block_size + lane) is some(other) {
        worst[lane] == worst_gap(curve, other, current)
      }
    }

    for lane in 0..block_size {
      worst[lane] = max(worst[lane], (rows[current][lane] - offset).abs())
    }
  }

  worst
}

// A row for each current of the first strip, with the low 16 bits of one part's offset in each
// lane. Offsets that are close are also close in those bits, and a vector holds twice as many.
pub type Block = [[u16; block_size]; strip_size]

pub spec fn has_curve(block: Block, lane: Int, curve: Curve) -> Bool {
  0 <= lane < block_size and every current in 0..strip_size {
    block[current][lane] == offset_at(curve, current).floor_mod(1 << 16)
  }
}

pub fn blocks_of(curves: [Curve], parts: [Part]) -> List<Block> {
  proved require parts.all(part => part < curves.size)
  claim result.size == parts.size.ceil_div(block_size)
  claim every at, part in parts {
    has_curve(result[at / block_size], at % block_size, curves[part])
  }

  var blocks = List.filled(parts.size.ceil_div(block_size), [[u16(0); block_size]; strip_size])
  for at, part in parts {
    put_curve(edit blocks[at / block_size], at % block_size, curves[part])
  }

  blocks
}

inline fn put_curve(edit block: Block, lane: Size, curve: Curve) {
  claim has_curve(block, lane, curve)
  claim every current in 0..strip_size {
    every other in 0..block_size {
      other == lane or block[current][other] == (old block)[current][other]
    }
  }

  strip = strip_of(curve, 0)
  for current in 0..strip_size { block[current][lane] = u16.wrap(strip[current]) }
}
