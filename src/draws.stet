import arrays
import hint
import masks

// Gives the same numbers as `random.new(1)`, but makes them in bulk, with SIMD.
//
// That generator is xoshiro256**. Eight copies of it run side by side, each on its own stretch of
// the one sequence, and then leap over the others' stretches to start the next round.
const lanes = 8
const stretch = 4096
const round_size = lanes * stretch

// The generators' states are kept this often, so that a draw can be made again in full.
const checkpoint_every = 64

// The state for the seed 1. It's fixed, so that the same files always give the same sheet.
const first_state: [u64; 4] = [
  0x910a_2dec_8902_5cc1, 0xbeeb_8da1_658e_ec67, 0xf893_a2ee_fb32_555e, 0x71c1_8690_ee42_c90b,
]

// The state seven stretches ahead is the xor of those among the next 256 whose bits are set here.
// This is x^(7 * stretch), modulo the generator's characteristic polynomial.
const leap: [u64; 4] = [
  0x39b2_c0ad_5f2a_b37b, 0xa63f_750d_2012_7ba4, 0xd407_55ca_5df5_f6ce, 0x0de5_205c_ce51_ff62,
]

// A draw is `rotate_left(word * 5, 7) * 9`. Its rough value, `(word >> 25) * 45` in 32 bits, is
// cheaper, and is under the draw's high half by less than this.
const roughness = 45

type States = [[u64; lanes]; 4]

// A draw's rough value.
pub type Rough { value: u32 }

// Returns none if that leaves the number in doubt, or the draw might be passed over.
pub inline fn Rough.below(self, n: u32) -> u32? {
  product = u64(@value) * n
  if u64(u32.wrap(product) -% 1) + roughness * u64(n) >= u32.max_value() { return none }
  u32(product >> 32)
}

// Most draws pick one of the `parts`. `position` counts this round's draws that have been used.
pub type Draws {
  pub readonly parts: u32,
  position: Size,
  next_round: States,
  checkpoints: List<States>,
  rough: List<u32>,    // this round's values, in the order that they were made
  tops: List<u16>,     // their high halves, which are quicker to search
  watched: List<u32>,  // the parts whose draws are marked in this round
  marks: List<u64>,    // a bit for each position whose part is in doubt or may be watched
} where rough.size == round_size and tops.size == round_size

pub fn Draws.new(parts: u32) -> Draws {
  var state = first_state, next_round: States = [[0; lanes]; 4]
  for lane in 0..lanes {
    for word in 0..4 { next_round[word][lane] = state[word] }
    state = advanced(state, stretch)
  }

  Draws {
    parts,
    position: round_size,
    next_round,
    checkpoints: List.filled(stretch / checkpoint_every, next_round),
    rough: List.filled(round_size, u32(0)),
    tops: List.filled(round_size, u16(0)),
    watched: [],
    marks: List.filled(round_size / 64, u64(0)),
  }
}

// Returns a number from 0 to `n - 1`.
pub inline fn Draws.below(edit self, n: u32) -> u32 {
  if @position == round_size { @start_round() }
  number = Rough { value: @rough[index_of(@position)] }.below(n) else return u32(@exactly_below(n))
  @position += 1
  number
}

pub inline fn Draws.skip(edit self, count: Size) {
  require @position + count <= round_size

  @position += count
}

// Returns the part that a coming miss picks, and the two draws after it.
pub inline fn Draws.peek_part(self, ahead: Size) -> (u32, (Rough, Rough)) {
  at = @position + ahead
  part = u32((u64(@rough[index_of(at)]) * @parts) >> 32)
  (part, (Rough { value: @rough[index_of(at + 1)] }, Rough { value: @rough[index_of(at + 2)] }))
}

// Each round starts with no part watched.
pub fn Draws.is_watching(self) -> Bool { not @watched.is_empty() }

pub fn Draws.watch(edit self, part: u32) {
  if @watched.has(part) { return }
  @watched.push(part)
  (low, high) = ((Int(part) << 16) / @parts, ((Int(part) + 1) << 16) / @parts)
  mark_between(@tops, u16(low), u16(min(high, 0xffff) - low), edit @marks)
}

// Returns how many draws in a row, in this round, certainly pick a part that isn't a target. Every
// target has to be watched.
pub inline fn Draws.misses_ahead(self, is_target: fn(u32) -> Bool) -> Size {
  var at = @position
  while at < round_size {
    rest = @marks[at / 64] >> (at % 64)
    if rest == 0 {
      at += 64 - at % 64
      continue
    }

    at += rest.trailing_zeros()
    part = Rough { value: @rough[index_of(at)] }.below(@parts) else break
    if is_target(part) { break }
    at += 1
  }

  at - @position
}

fn index_of(position: Size) -> Size { position % stretch * lanes + position / stretch % lanes }

// `found` has a bit for each value from the index `first` on.
inline fn mark(first: Size, found: u64, edit marks: [u64]) {
  var rest = found
  while rest != 0 {
    index = first + rest.trailing_zeros()
    position = index % lanes * stretch + index / lanes
    marks[position / 64] |= u64(1) << (position % 64)
    rest &= rest - 1
  }
}

simd fn mark_between(tops: [u16], low: u16, width: u16, edit marks: [u64]) {
  require tops.size == round_size

  for row in 0..round_size / 64 {
    var above = [u16(0); 64]
    for k in 0..64 { above[k] = tops[row * 64 + k] -% low }
    mark(row * 64, masks.bitmask_x64(k => above[k] <= width), edit marks)
  }
}

// Passes over a draw that would make some numbers likelier than others, as `Rng.below` does.
fn Draws.exactly_below(edit self, n: u64) -> u64 {
  loop {
    if @position == round_size { @start_round() }
    (lane, steps) = (@position / stretch, @position % stretch)
    @position += 1

    checkpoint = arrays.map(@checkpoints[steps / checkpoint_every], words => words[lane])
    draw = (advanced(checkpoint, steps % checkpoint_every)[1] *% 5).rotate_left(7) *% 9
    if draw *% n >= (0 -% n) % n { return draw.mul_high(n) }
  }
}

fn advanced(state: [u64; 4], steps: Size) -> [u64; 4] {
  var a = state[0], b = state[1], c = state[2], d = state[3]
  for _ in 0..steps {
    (a, b, c, d) = (a ^ d ^ b, a ^ c ^ b, a ^ c ^ (b <<% 17), (d ^ b).rotate_left(45))
  }

  [a, b, c, d]
}

fn Draws.start_round(edit self) {
  hint.no_inline()
  @marks.fill(0)
  @watched.clear()
  make_round(edit @next_round, @parts, edit @checkpoints, edit @rough, edit @tops, edit @marks)
  @position = 0
}

simd fn make_round(
  edit start: States,
  parts: u32,
  edit checkpoints: [States],
  edit rough: [u32],
  edit tops: [u16],
  edit marks: [u64],
) {
  require checkpoints.size == stretch / checkpoint_every
  require rough.size == round_size, tops.size == round_size

  doubt = parts.saturating_mul(roughness)
  var states: States = [[0; lanes]; 4]
  copy_states(start, edit states)
  for index, edit checkpoint in checkpoints {
    copy_states(states, edit checkpoint)
    for row in index * checkpoint_every / 4..(index + 1) * checkpoint_every / 4 {
      var words = [u64(0); 32], values = [u32(0); 32]
      for step in 0..4 {
        for lane in 0..lanes { words[step * lanes + lane] = states[1][lane] }
        advance(edit states)
      }

      for k in 0..32 { values[k] = u32.wrap(words[k] >> 25) }
      for k in 0..32 { values[k] = values[k] *% roughness }
      for k in 0..32 { rough[row * 32 + k] = values[k] }
      for k in 0..32 { tops[row * 32 + k] = u16(values[k] >> 16) }

      // This is the test in `Rough.below`.
      for k in 0..32 { values[k] = values[k] *% parts +% doubt }
      mark(row * 32, masks.bitmask_x32(k => values[k] <= doubt), edit marks)
    }
  }

  var sum: States = [[0; lanes]; 4]
  for bit in 0..256 {
    mask = 0 -% ((leap[bit / 64] >> (bit % 64)) & 1)
    for word in 0..4 {
      for lane in 0..lanes { sum[word][lane] ^= states[word][lane] & mask }
    }

    advance(edit states)
  }

  copy_states(sum, edit start)
}

inline fn advance(edit states: States) {
  var a = [u64(0); lanes], b = [u64(0); lanes], c = [u64(0); lanes], d = [u64(0); lanes]
  for k in 0..lanes { a[k] = states[0][k] ^ states[3][k] ^ states[1][k] }
  for k in 0..lanes { b[k] = states[0][k] ^ states[2][k] ^ states[1][k] }
  for k in 0..lanes { c[k] = (states[1][k] <<% 17) ^ states[2][k] ^ states[0][k] }
  for k in 0..lanes { d[k] = (states[3][k] ^ states[1][k]).rotate_left(45) }
  states = [a, b, c, d]
}

// After a plain assignment, the states would be kept in memory and not in registers.
inline fn copy_states(from: States, edit to: States) {
  for word in 0..4 {
    for lane in 0..lanes { to[word][lane] = from[word][lane] }
  }
}
