// The worst difference between curves, over all the test currents. It's computed when it's needed.
import ./drift { Curve, Offset }
import ./plain { difference, offset_at }

// Four AVX2 vectors, which stay in registers while the currents go by.
pub const block_size = 32

type Row = [Offset; block_size]

// A part's index in the batch.
pub type Part = u32

// The parts of a set. A pair has each of its own twice, as in [a, a, b, b], so that one piece of
// code without branches serves both kinds.
pub type Members = [Part; 4]

pub const strip_size = 8

// Some of one curve, with a current in each lane. A curve's last strip is padded with zeros.
pub type Strip = [Offset; strip_size]

// `strips` has every part's first strip, then every part's second, and so on.
pub type Differences {
  pub readonly parts: Size,
  currents: Size,
  strips: List<Strip>,
  strips_per_part: u32,
  pub readonly curves: ProofOnly<List<Curve>>,
}
  claim @curves.size == @parts and every curve in @curves { curve.size == @currents }
  claim @strips_per_part == @currents.ceil_div(strip_size)
    and @strips.size == @parts * @strips_per_part
  claim every part in 0..@parts {
    every strip in 0..@strips_per_part {
      @strips.get(strip * @parts + part) is some(lanes) and is_strip(lanes, @curves[part], strip)
    }
  }

spec fn is_strip(lanes: Strip, curve: Curve, strip: Int) -> Bool {
  every k in 0..strip_size { lanes[k] == offset_at(curve, strip * strip_size + k) }
}

pub fn Differences.new(curves: [Curve], currents: Size) -> Differences {
  require every curve in curves { curve.size == currents }
  claim result.curves == curves

  strips_per_part = u32(currents.ceil_div(strip_size))
  strips = List.filled_by(
    curves.size * strips_per_part,
    at => strip_of(curves[at % curves.size], at / curves.size),
  )

  Differences { parts: curves.size, currents, strips, strips_per_part, curves: proof_only(curves) }
}

inline fn strip_of(curve: Curve, strip: Size) -> Strip {
  claim is_strip(result, curve, strip)

  var lanes = [Offset(0); strip_size]
  for k in 0..strip_size { lanes[k] = curve.get(strip * strip_size + k) else 0 }
  lanes
}

// A part that isn't in the batch has no readings.
pub spec fn Differences.curve(self, part: Int) -> Curve {
  if 0 <= part < @curves.size { @curves[part] } else { [] }
}

pub spec fn Differences.plain(self, a: Int, b: Int) -> Int { difference(@curve(a), @curve(b)) }

pub spec fn Differences.plain_spread(self, members: Members) -> Int {
  (a, b, c, d) = (members[0], members[1], members[2], members[3])
  max(
    max(max(@plain(a, b), @plain(a, c)), max(@plain(a, d), @plain(b, c))),
    max(@plain(b, d), @plain(c, d)),
  )
}

// These three are about the offsets at one current.
pub spec fn Differences.lowest(self, members: Members, current: Int) -> Int {
  min(
    min(@at(members[0], current), @at(members[1], current)),
    min(@at(members[2], current), @at(members[3], current)),
  )
}

pub spec fn Differences.highest(self, members: Members, current: Int) -> Int {
  max(
    max(@at(members[0], current), @at(members[1], current)),
    max(@at(members[2], current), @at(members[3], current)),
  )
}

pub spec fn Differences.at(self, part: Int, current: Int) -> Int {
  offset_at(@curve(part), current)
}

pub inline fn Differences.between(self, a: Part, b: Part) -> u32 {
  claim result == @plain(a, b)

  @spread([a, a, b, b])
}

// Returns the worst difference between any two of the members.
pub inline fn Differences.spread(self, members: Members) -> u32 {
  claim result == @plain_spread(members)
  claim every part in members { part < @parts }

  spec are_known = every part in members { part < @parts }
  var worst = @spread_in(members, 0)
  for strip in 1..@strips_per_part {
    invariant if are_known { @is_widest(members, worst, 0, strip * strip_size) }
    invariant every part in members { (strip - 1) * @parts + part < @strips.size }

    worst = max(worst, @spread_in(members, strip))
  }

  prove are_known
  proof widest_is_spread(self, members, worst, @strips_per_part * strip_size)
  worst
}

// `worst` is the most that the members' offsets span at any of a range of currents.
spec fn Differences.is_widest(self, members: Members, worst: Int, from: Int, to: Int) -> Bool {
  (every current in from..to { @width(members, current) <= worst })
    and any current in from..to { @width(members, current) == worst }
}

spec fn Differences.width(self, members: Members, current: Int) -> Int {
  @highest(members, current) - @lowest(members, current)
}

proof fn widest_is_spread(all: Differences, members: Members, worst: Int, currents: Int) {
  require currents >= all.currents, all.is_widest(members, worst, 0, currents)
  claim worst == all.plain_spread(members)

  prove every a in members {
    every b in members { all.plain(a, b) <= worst }
  }

  prove every a in members {
    every b in members {
      every current in 0..currents { all.at(a, current) - all.at(b, current) <= all.plain(a, b) }
    }
  }

  prove every a in members {
    every b in members { all.plain(a, b) <= all.plain_spread(members) }
  }
}

inline fn Differences.spread_in(self, members: Members, strip: Size) -> u32 {
  claim every part in members { strip * @parts + part < @strips.size }
  claim if every part in members { part < @parts } {
    @is_widest(members, result, strip * strip_size, (strip + 1) * strip_size)
  }

  (lowest, highest) = @extremes(members, strip)
  var worst: u32 = 0
  for k in 0..strip_size { worst = max(worst, (highest[k] - lowest[k]).abs()) }
  worst
}

// Returns the members' lowest and highest offsets, at each of one strip's currents.
pub inline fn Differences.extremes(self, members: Members, strip: Size) -> (Strip, Strip) {
  claim every part in members { strip * @parts + part < @strips.size }
  claim if every part in members { part < @parts } {
    every k in 0..strip_size {
      result.0[k] == @lowest(members, strip * strip_size + k)
        and result.1[k] == @highest(members, strip * strip_size + k)
    }
  }

  strips = @strips[strip * @parts..]
  (a, b, c, d) = (members[0], members[1], members[2], members[3])
  var lowest = [Offset(0); strip_size], highest = [Offset(0); strip_size]
  for k in 0..strip_size {
    lowest[k] = min(min(strips[a][k], strips[b][k]), min(strips[c][k], strips[d][k]))
    highest[k] = max(max(strips[a][k], strips[b][k]), max(strips[c][k], strips[d][k]))
  }

  (lowest, highest)
}

// Some parts' curves, with a part in each lane. Each block of parts has a row for each current, and
// the last block is padded with zeros.
pub type Columns { rows: List<Row>, parts: Size }

pub fn Differences.columns(self, parts: [Part]) -> Columns {
  var rows = List.filled(parts.size.ceil_div(block_size) * @currents, [Offset(0); block_size])
  for at, part in parts {
    for current, edit row in rows.chunk(at / block_size, @currents) {
      row[at % block_size] = @offset(part, current)
    }
  }

  Columns { rows, parts: parts.size }
}

inline fn Differences.offset(self, part: Part, current: Size) -> Offset {
  @strips[current / strip_size * @parts + part][current % strip_size]
}

// Fills `found` with the difference from `part` to each of the others, or `ceiling` if that's less.
pub fn Differences.to_each(self, part: Part, others: Columns, ceiling: u32, edit found: List<u32>) {
  curve = List.filled_by(@currents, current => @offset(part, current))
  found.grow_to(others.parts.round_up(block_size), 0)
  compare(curve, others.rows, ceiling, edit found)
  found.truncate(others.parts)
}

simd fn compare(curve: [Offset], rows: [Row], ceiling: u32, edit found: [u32]) {
  for block in 0..rows.size / curve.size {
    others = rows.chunk(block, curve.size)
    var worst = [u32(0); block_size]
    for current, offset in curve {
      for lane in 0..block_size {
        worst[lane] = max(worst[lane], (others[current][lane] - offset).abs())
      }
    }

    edit results = found.chunk(block, block_size)
    for lane in 0..block_size { results[lane] = min(worst[lane], ceiling) }
  }
}

// A row for each current of the first strip, with the low 16 bits of one part's offset in each
// lane. Offsets that are close are also close in those bits, and a vector holds twice as many.
pub type Block = [[u16; block_size]; strip_size]

pub fn blocks_of(curves: [Curve], parts: [Part]) -> List<Block> {
  var blocks = List.filled(parts.size.ceil_div(block_size), [[u16(0); block_size]; strip_size])
  for at, part in parts {
    for current, offset in curves[part].first_items(strip_size) {
      blocks[at / block_size][current][at % block_size] = u16.wrap(offset)
    }
  }

  blocks
}
