// Finds the parts that are near a part, or near all of a few.
//
// The parts are lined up by their level, which is their offset at one current. Parts that match
// have close levels, so a search only has to look at a few blocks of the lineup.
import masks
import ./differences { Block, Differences, Members, Part, block_size, blocks_of, strip_size }
import ./drift { Curve, Offset }
import ./nearest

// The low 16 bits of a curve's first and last offsets, side by side.
pub type Ends = u32

// `parts` has the part at each place. The next four lists have an item for each part.
pub type Lineup {
  pub readonly differences: Differences,
  pub readonly parts: List<Part>,
  pub readonly places: List<u32>,
  levels: List<Offset>,
  pub readonly nearest: List<u32>,  // its least difference from any other part
  pub readonly ends: List<Ends>,
  level_current: Size,
  blocks: List<Block>,
  block_levels: List<(Offset, Offset)>,  // the lowest and the highest
}

pub fn Lineup.new(curves: [Curve], currents: Size) -> Lineup {
  require 0 < currents <= nearest.most_currents

  level_current = min(currents, strip_size) / 2
  levels = curves.map(curve => curve[level_current])
  var parts = List.filled_by(curves.size, part => Part(part))
  parts.sort_by_int(part => levels[part])

  var places = List.filled(parts.size, u32(0))
  for place, part in parts { places[part] = u32(place) }

  blocks = blocks_of(curves, parts)
  block_levels = List.filled_by(blocks.size, block => {
    members = parts.chunk_up_to(block, block_size)
    (levels[members[0]], levels[members[members.size - 1]])
  })

  Lineup {
    differences: Differences(curves, currents),
    parts,
    places,
    levels,
    ends: curves.map(curve => u16.wrap(curve[0]) | (u32(u16.wrap(curve[currents - 1])) << 16)),
    nearest: nearest.find(curves, currents),
    level_current,
    blocks,
    block_levels,
  }
}

// Calls `visit` with each part of `among` that's within `limit` of all the members, which may be
// one of them. It may also pass parts that are farther off, so the caller has to measure them.
pub inline fn Lineup.each_near(
  self,
  members: Members,
  limit: Int,
  among: PartSet,
  visit: fn(Part),
) {
  @each_block_near(
    members,
    limit,
    block => among.words[block],
    (block, lanes) => { @each_part_in(block, lanes, visit) },
  )
}

// The same, a block at a time, with a bit for each lane. Only the `wanted` lanes are tested.
pub inline fn Lineup.each_block_near(
  self,
  members: Members,
  limit: Int,
  wanted: fn(Size) -> u32,
  visit: fn(Size, u32),
) {
  // At each current, an offset has to be in a range. One too wide for 16 bits rules nothing out.
  (lowest, highest) = @differences.extremes(members, 0)
  reach = Offset(limit)
  var starts = [u16(0); strip_size], widths = [u16(0); strip_size]
  for k in 0..strip_size { starts[k] = u16.wrap(highest[k] - reach) }
  for k in 0..strip_size {
    widths[k] = u16((lowest[k] - highest[k] + 2 * reach).clamp(0, 0xffff))
  }

  (low, high) = (highest[@level_current] - reach, lowest[@level_current] + reach)
  (first, end) = @blocks_between(low, high, @places[members[0]] / block_size)
  for block in first..end {
    lanes = wanted(block)
    if lanes == 0 { continue }

    rows = @blocks[block]
    var excess = [u16(0); block_size]
    for current in 0..strip_size {
      for lane in 0..block_size {
        excess[lane] |= (rows[current][lane] -% starts[current]).saturating_sub(widths[current])
      }
    }

    visit(block, lanes & masks.bitmask_x32(lane => excess[lane] == 0))
  }
}

// Returns every part that's within `limit` of any in a run of the lineup, and maybe others, in
// order of number.
pub fn Lineup.parts_around(self, run: [Part], limit: Int) -> List<Part> {
  (low, high) = (@levels[run[0]] - limit, @levels[run[run.size - 1]] + limit)
  (first, end) = @blocks_between(low, high, @places[run[0]] / block_size)
  var parts = copy @parts[first * block_size..min(end * block_size, @parts.size)]
  parts.sort_by_int(part => part)
  parts
}

// Returns the run of blocks around `block` that has every level from `low` to `high`.
inline fn Lineup.blocks_between(self, low: Int, high: Int, block: Size) -> (Size, Size) {
  var first = block, end = block + 1
  for step in [8, 1] {
    while first >= step and @block_levels[first - step].1 >= low { first -= step }
    while end + step <= @block_levels.size and @block_levels[end + step - 1].0 <= high {
      end += step
    }
  }

  (first, end)
}

// Returns a bit for each lane of a block that has a part.
pub fn Lineup.lanes_of(self, block: Size) -> u32 {
  u32((1 << min(block_size, @parts.size - block * block_size)) - 1)
}

pub inline fn Lineup.each_part_in(self, block: Size, lanes: u32, visit: fn(Part)) {
  var rest = lanes
  while rest != 0 {
    visit(@parts[block * block_size + rest.trailing_zeros()])
    rest &= rest - 1
  }
}

// Some of a lineup's parts, as a bit for each lane of each block.
pub type PartSet { words: List<u32>, pub readonly size: Size }

pub fn Lineup.no_parts(self) -> PartSet {
  PartSet { words: List.filled(@blocks.size, u32(0)), size: 0 }
}

pub fn Lineup.all_parts(self) -> PartSet {
  PartSet { words: List.filled_by(@blocks.size, block => @lanes_of(block)), size: @parts.size }
}

pub fn PartSet.has(self, part: Part, lineup: Lineup) -> Bool {
  place = lineup.places[part]
  (@words[place / block_size] >> (place % block_size)) & 1 == 1
}

pub fn PartSet.put(edit self, part: Part, is_in: Bool, lineup: Lineup) {
  if @has(part, lineup) == is_in { return }
  place = lineup.places[part]
  @words[place / block_size] ^= u32(1) << (place % block_size)
  @size += if is_in { 1 } else { -1 }
}

// Returns the parts in the lineup's order.
pub fn PartSet.list(self, lineup: Lineup) -> List<Part> {
  var parts = List<Part>()
  parts.reserve(@size)
  for block, lanes in @words { lineup.each_part_in(block, lanes, part => parts.push(part)) }
  parts
}
