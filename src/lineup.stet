// Finds the parts that are near a part, or near all of a few.
//
// The parts are lined up by their level, which is their offset at one current. Parts that match
// have close levels, so a search only has to look at a few blocks of the lineup.
part proofs/lineup

import masks
import ./differences {
  Block, Differences, Members, Part, block_size, blocks_of, has_curve, strip_size,
}
import ./drift { Curve, Offset }
import ./nearest

// The low 16 bits of a curve's first and last offsets, side by side.
pub type Ends = u32

// `parts` has the part at each place. The next four lists have an item for each part.
pub type Lineup {
  pub readonly differences: Differences,
  pub readonly parts: List<Part>,
  pub readonly places: List<u32>,
  levels: List<Offset>,
  pub readonly nearest: List<u32>,  // its least difference from any other part
  pub readonly ends: List<Ends>,
  level_current: Size,
  blocks: List<Block>,
  block_levels: List<(Offset, Offset)>,  // the lowest and the highest
}
  claim @parts.size == @differences.parts and are_inverse(@parts, @places)
  claim @level_current < strip_size
  claim @blocks.size == @block_levels.size == @parts.size.ceil_div(block_size)
  claim every place, part in @parts {
    has_curve(@blocks[place / block_size], place % block_size, @differences.curve(part))
  }
  claim every place, part in @parts {
    every block, (lowest, highest) in @block_levels {
      level = @differences.at(part, @level_current)
      (place / block_size < block or lowest <= level)
        and (place / block_size > block or level <= highest)
    }
  }
  claim @nearest.size == @parts.size and every part, least in @nearest {
    every other in 0..@parts.size { other == part or least <= @differences.plain(part, other) }
  }

spec fn are_inverse(parts: [Part], places: [u32]) -> Bool {
  parts.size == places.size
    and (every place, part in parts { part < places.size and places[part] == place })
    and every part, place in places { place < parts.size and parts[place] == part }
}

pub fn Lineup.new(curves: [Curve], currents: Size) -> Lineup {
  require 0 < currents <= nearest.most_currents
  claim result.differences.curves == curves

  level_current = min(currents, strip_size) / 2
  levels = curves.map(curve => curve[level_current])
  var parts = List.filled_by(curves.size, part => Part(part))
  parts.sort_by_int(part => levels[part])

  prove parts.all_distinct(part => part) and parts.all(part => part < parts.size)
  proof pigeonhole_in_range(parts, part => part, 0, parts.size)

  var places = List.filled(parts.size, u32(0))
  for place, part in parts {
    invariant every done in 0..place { places[parts[done]] == done }

    places[part] = u32(place)
  }

  blocks = blocks_of(curves, parts)
  block_levels = List.filled_by(blocks.size, block => {
    members = parts.chunk_up_to(block, block_size)
    (levels[members[0]], levels[members[members.size - 1]])
  })

  Lineup {
    differences: Differences(curves, currents),
    parts,
    places,
    levels,
    ends: curves.map(curve => u16.wrap(curve[0]) | (u32(u16.wrap(curve[currents - 1])) << 16)),
    nearest: nearest.find(curves, currents),
    level_current,
    blocks,
    block_levels,
  }
}

// Calls `visit` with each part that `near` gives.
pub inline fn Lineup.each_near(
  self,
  members: Members,
  limit: Int,
  among: PartSet,
  visit: fn(Part),
) {
  var search = @near(members, limit)
  while search.next(self, among) is some(part) { visit(part) }
}

// Starts a search for the parts that are within `limit` of all the members, which may be among
// them. It may also give parts that are farther off, so the caller has to measure them.
pub inline fn Lineup.near(self, members: Members, limit: Int) -> Search {
  // No near part is missed.
  claim if members.all(member => member < @parts.size) {
    every part in 0..@parts.size {
      if every member in members { @differences.plain(member, part) <= limit } {
        result.will_give(part, self)
      }
    }
  }

  // At each current, an offset has to be in a range. One too wide for 16 bits rules nothing out.
  (lowest, highest) = @differences.extremes(members, 0)
  reach = Offset(limit)
  var starts = [u16(0); strip_size], widths = [u16(0); strip_size]
  for k in 0..strip_size { starts[k] = u16.wrap(highest[k] - reach) }
  for k in 0..strip_size {
    widths[k] = u16((lowest[k] - highest[k] + 2 * reach).clamp(0, 0xffff))
  }

  (low, high) = (highest[@level_current] - reach, lowest[@level_current] + reach)
  (first, end) = @blocks_between(low, high, @places[members[0]] / block_size)
  ranges = Ranges { starts, widths }
  prove every part in 0..@parts.size {
    if every member in members {
      member < @parts.size and @differences.plain(member, part) <= limit
    } {
      first <= @places[part] / block_size < end
        and ranges.hold(@blocks[@places[part] / block_size], @places[part] % block_size)
    }
  } by {
    prove every k in 0..strip_size {
      highest[k] - limit <= @differences.at(part, k) <= lowest[k] + limit
    } by {
      near_is_in_range(@differences, members, part, limit, k)
    }

    prove @parts[@places[part]] == part
    prove every k in 0..strip_size {
      @blocks[@places[part] / block_size][k][@places[part] % block_size] -% starts[k] <= widths[k]
    } by {
      low_bits_are_in_range(
        @blocks[@places[part] / block_size][k][@places[part] % block_size],
        starts[k],
        @differences.at(part, k),
        highest[k] - limit,
      )
    }
  }

  Search { ranges, block: first, end, lanes: 0 }
}

// For each current of a block, the low 16 bits that a near part may have.
data Ranges { starts: [u16; strip_size], widths: [u16; strip_size] }

spec fn Ranges.hold(self, rows: Block, lane: Int) -> Bool {
  0 <= lane < block_size and every k in 0..strip_size { rows[k][lane] -% @starts[k] <= @widths[k] }
}

inline fn Ranges.lanes_in(self, rows: Block) -> u32 {
  claim every lane in 0..block_size {
    if @hold(rows, lane) { has_bit32(result, lane) }
  }

  var excess = [u16(0); block_size]
  for current in 0..strip_size {
    invariant every lane in 0..block_size {
      if @hold(rows, lane) { excess[lane] == 0 }
    }

    for lane in 0..block_size {
      excess[lane] |= (rows[current][lane] -% @starts[current]).saturating_sub(@widths[current])
    }
  }

  masks.bitmask_x32(lane => excess[lane] == 0)
}

// The blocks from `block` to `end` are still to be tested, and `lanes` is what's left of the one
// before.
pub type Search { ranges: Ranges, block: Size, end: Size, lanes: u32 }

pub spec fn Search.will_give(self, part: Int, lineup: Lineup) -> Bool {
  place = lineup.places.get(part) else return false
  (block, lane) = (place / block_size, place % block_size)
  if block == @block - 1 {
    has_bit32(@lanes, lane)
  } else {
    @block <= block < @end and @ranges.hold(lineup.blocks[block], lane)
  }
}

// What's left of the latest block is all in the set.
pub spec fn Search.is_among(self, among: PartSet) -> Bool {
  every lane in 0..block_size {
    if has_bit32(@lanes, lane) {
      among.words.get(@block - 1) is some(word) and has_bit32(word, lane)
    }
  }
}

pub inline fn Search.next(edit self, lineup: Lineup, among: PartSet) -> Part? {
  claim if (old self).is_among(among) {
    @is_among(among) and if result is some(given) { among.holds(given, lineup) }
  }

  claim every part in 0..lineup.parts.size {
    if (old self).will_give(part, lineup) and among.holds(part, lineup) {
      result is some(given) and (given == part or @will_give(part, lineup))
    }
  }

  while @lanes == 0 {
    invariant if (old self).is_among(among) { @is_among(among) }
    invariant every part in 0..lineup.parts.size {
      if (old self).will_give(part, lineup) and among.holds(part, lineup) {
        @will_give(part, lineup)
      }
    }

    if @block >= @end { return none }
    wanted = among.words[@block]
    if wanted != 0 { @lanes = wanted & @ranges.lanes_in(lineup.blocks[@block]) }
    @block += 1
  }

  lane = @lanes.trailing_zeros()
  proof only_lowest_is_cleared(@lanes)
  @lanes &= @lanes - 1
  lineup.parts[(@block - 1) * block_size + lane]
}

// Returns at least as many as `near` gives, without visiting them.
pub inline fn Lineup.most_near(self, members: Members, limit: Int) -> Size {
  search = @near(members, limit)
  var count: Size = 0
  for block in search.block..search.end {
    count += search.ranges.lanes_in(@blocks[block]).count_ones()
  }

  count
}

// Returns every part that's within `limit` of any in a run of the lineup, and maybe others, in
// order of number.
pub fn Lineup.parts_around(self, run: [Part], limit: Int) -> List<Part> {
  (low, high) = (@levels[run[0]] - limit, @levels[run[run.size - 1]] + limit)
  (first, end) = @blocks_between(low, high, @places[run[0]] / block_size)
  var parts = copy @parts[first * block_size..min(end * block_size, @parts.size)]
  parts.sort_by_int(part => part)
  parts
}

// Returns the run of blocks around `block` that has every level from `low` to `high`.
inline fn Lineup.blocks_between(self, low: Int, high: Int, block: Size) -> (Size, Size) {
  claim every place, part in @parts {
    if low <= @differences.at(part, @level_current) <= high {
      result.0 <= place / block_size < result.1
    }
  }

  var first = block, end = block + 1
  for step in [8, 1] {
    while first >= step and @block_levels[first - step].1 >= low { first -= step }
    while end + step <= @block_levels.size and @block_levels[end + step - 1].0 <= high {
      end += step
    }
  }

  (first, end)
}

// Returns a bit for each lane of a block that has a part.
fn Lineup.lanes_of(self, block: Size) -> u32 {
  claim every lane in 0..block_size {
    has_bit32(result, lane) == (block * block_size + lane < @parts.size)
  }

  u32((1 << min(block_size, @parts.size - block * block_size)) - 1)
}

inline fn Lineup.each_part_in(self, block: Size, lanes: u32, visit: fn(Part)) {
  var rest = lanes
  while rest != 0 {
    visit(@parts[block * block_size + rest.trailing_zeros()])
    rest &= rest - 1
  }
}

// Some of a lineup's parts, as a bit for each lane of each block.
pub type PartSet { words: List<u32>, pub readonly size: Size }
  claim @size == range_list(0, @words.size * block_size).count(place => has_place(@words, place))

pub spec fn PartSet.holds(self, part: Int, lineup: Lineup) -> Bool {
  lineup.places.get(part) is some(place) and has_place(@words, place)
}

spec fn has_place(words: [u32], place: Int) -> Bool {
  words.get(place / block_size) is some(word) and has_bit32(word, place % block_size)
}

pub fn Lineup.no_parts(self) -> PartSet {
  claim every part in 0..@parts.size { not result.holds(part, self) }

  PartSet { words: List.filled(@blocks.size, u32(0)), size: 0 }
}

pub fn Lineup.all_parts(self) -> PartSet {
  claim every part in 0..@parts.size { result.holds(part, self) }

  words = List.filled_by(@blocks.size, block => @lanes_of(block))

  prove every end in 0..words.size * block_size + 1 {
    range_list(0, end).count(place => has_place(words, place)) == min(end, @parts.size)
  }

  PartSet { words, size: @parts.size }
}

pub inline fn PartSet.is_empty(self, lineup: Lineup) -> Bool {
  claim if result {
    every part in 0..lineup.parts.size { not @holds(part, lineup) }
  }

  spec places = range_list(0, @words.size * block_size)

  prove every place in 0..places.size { @size > 0 or not has_place(@words, place) }

  @size == 0
}

pub fn PartSet.has(self, part: Part, lineup: Lineup) -> Bool {
  claim result == @holds(part, lineup)

  place = lineup.places[part]
  (@words[place / block_size] >> (place % block_size)) & 1 == 1
}

pub fn PartSet.put(edit self, part: Part, is_in: Bool, lineup: Lineup) {
  claim every other in 0..lineup.parts.size {
    @holds(other, lineup) == if other == part { is_in } else { (old self).holds(other, lineup) }
  }

  if @has(part, lineup) == is_in { return }
  place = lineup.places[part]
  @words[place / block_size] ^= u32(1) << (place % block_size)
  prove every other in 0..@words.size * block_size {
    has_place(@words, other) == if other == place { is_in } else { has_place(old @words, other) }
  }

  proof count_differs_at(
    range_list(0, @words.size * block_size),
    place,
    other => has_place(@words, other),
    other => has_place(old @words, other),
  )
  @size += if is_in { 1 } else { -1 }
}

// Returns the parts in the lineup's order.
pub fn PartSet.list(self, lineup: Lineup) -> List<Part> {
  var parts = List<Part>()
  parts.reserve(@size)
  for block, lanes in @words { lineup.each_part_in(block, lanes, part => parts.push(part)) }
  parts
}
