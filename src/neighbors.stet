// Lists the parts that are near each part, for the random moves to draw from.
//
// This can be by far the largest thing in memory, so it's only made for a circuit that's short.
import parallel
import ./bulk
import ./differences { Columns, Part, block_size }
import ./lineup { Lineup }

// Parts that are side by side in the lineup have much the same neighbors, so one job lists several.
const parts_per_job = 4 * block_size

// Where one part's list starts, and how many it has, in one word so that more of them stay in
// cache.
pub type Span { bits: u64 }

pub fn Span.new(start: Size, count: u32) -> Span {
  require count < 1 << 24  // No machine has the memory for lists so long.

  Span { bits: (u64(start) << 24) | count }
}

pub inline fn Span.start(self) -> Size { Size(@bits >> 24) }
pub inline fn Span.count(self) -> u32 { u32(@bits & 0xff_ffff) }

// Each part's list has the other parts that are within reach, nearest first, and then by number.
// A neighbor takes one item of `halves`, or two if the batch `is_large`.
pub type Neighbors { pub readonly spans: List<Span>, halves: List<u16>, is_large: Bool }

pub inline fn Neighbors.at(self, index: Int) -> Part {
  if @is_large { @halves[2 * index] | (u32(@halves[2 * index + 1]) << 16) } else { @halves[index] }
}

pub inline fn Neighbors.prefetch(self, index: Int) { @halves.prefetch(index <<% Int(@is_large)) }

pub fn Neighbors.new(lineup: Lineup, reach: u32) -> Neighbors {
  is_large = lineup.parts.size > 1 << 16
  width = 1 + Int(is_large)

  // The lists are stored in the lineup's order.
  rooms =
    bulk.filled_by(lineup.parts.size, place => most_neighbors(lineup.parts[place], reach, lineup))
  var starts: List<Size> = [0]
  for room in rooms { starts.push(starts[starts.size - 1] + room) }

  var halves = List.filled(starts[lineup.parts.size] * width, u16(0))
  bounds = List.filled_by(lineup.parts.size.ceil_div(parts_per_job) + 1, job => {
    starts[min(job * parts_per_job, lineup.parts.size)] * width
  })

  counts = parallel
    .map_parts(edit halves, bounds, (job, edit lists) => {
      parts = lineup.parts.chunk_up_to(job, parts_per_job)
      var sorter = Sorter(lineup.parts_around(parts, reach), reach, lineup)
      List.filled_by(parts.size, at => {
        start = starts[job * parts_per_job + at] * width - bounds[job]
        count = sorter.sort_around(parts[at], lineup)
        store(sorter.sorted[..count], is_large, edit lists[start..])
        u32(count)
      })
    })
    .flatten()

  spans = lineup.places.map(place => Span(starts[place], counts[place]))
  Neighbors { spans, halves, is_large }
}

simd fn most_neighbors(part: Part, reach: u32, lineup: Lineup) -> Size {
  lineup.most_near([part; 4], reach)
}

simd fn store(parts: [Part], is_large: Bool, edit halves: [u16]) {
  if is_large {
    for at, part in parts {
      (halves[2 * at], halves[2 * at + 1]) = (u16.wrap(part), u16(part >> 16))
    }
  } else {
    edit list = halves[..parts.size]
    for at, part in parts { list[at] = u16.wrap(part) }
  }
}

// Sorts the same candidates, which are in order of number, around one part after another.
data Sorter {
  candidates: List<Part>,
  columns: Columns,
  reach: u32,
  distances: List<u32> = [],
  offsets: List<u32> = [],
  sorted: List<Part>,
}

fn Sorter.new(take candidates: List<Part>, reach: u32, lineup: Lineup) -> Sorter {
  columns = lineup.differences.columns(candidates)
  Sorter { sorted: List.filled(candidates.size, Part(0)), candidates, columns, reach }
}

// Puts a part's neighbors at the start of `sorted`, and returns how many it has.
fn Sorter.sort_around(edit self, part: Part, lineup: Lineup) -> Size {
  out_of_reach = @reach + 1
  lineup.differences.to_each(part, @columns, out_of_reach, edit @distances)
  @distances[@candidates.partition_point(other => other < part)] = out_of_reach

  if @reach <= 16 * @candidates.size {
    @offsets.clear()
    @offsets.grow_to(out_of_reach + 1, 0)
    counting_sort(@candidates, @distances, edit @offsets, edit @sorted)
    return @offsets[@reach]
  }

  // Most microvolts would have nothing to count.
  for at, edit item in @sorted { item = u32(at) }
  @sorted.sort_by_int(at => @distances[at])
  for edit item in @sorted { item = @candidates[item] }
  @distances.count(distance => distance <= @reach)
}

// `offsets` starts with a zero for each key, and is left with where each key's parts end.
fn counting_sort(parts: [Part], keys: [u32], edit offsets: [u32], edit sorted: [Part]) {
  require keys.size == parts.size

  for key in keys { offsets[key] += 1 }
  var total: u32 = 0
  for edit offset in offsets { (offset, total) = (total, total + offset) }
  for at, key in keys {
    offset = offsets[key]
    sorted[offset] = parts[at]
    offsets[key] = offset + 1
  }
}
