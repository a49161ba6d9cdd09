// Gives the same numbers as `random.new(1)`, but makes them in bulk, with SIMD.
//
// That generator is xoshiro256**. Eight copies of it run side by side, each on its own stretch of
// the one sequence, and then leap over the others' stretches to start the next round.
import masks

const lanes = 8
const stretch = 4096
const round_size = lanes * stretch

// The generators' states are kept this often, so that a draw can be made again in full.
const checkpoint_every = 64

// The state for the seed 1. It's fixed, so that the same files always give the same sheet.
const first_state: [u64; 4] = [
  0x910a_2dec_8902_5cc1, 0xbeeb_8da1_658e_ec67, 0xf893_a2ee_fb32_555e, 0x71c1_8690_ee42_c90b,
]

// The state seven stretches ahead is the xor of those among the next 256 whose bits are set here.
// This is x^(7 * stretch), modulo the generator's characteristic polynomial.
const leap: [u64; 4] = [
  0x39b2_c0ad_5f2a_b37b, 0xa63f_750d_2012_7ba4, 0xd407_55ca_5df5_f6ce, 0x0de5_205c_ce51_ff62,
]

// A draw is `rotate_left(word * 5, 7) * 9`. Its rough value, `(word >> 25) * 45` in 32 bits, is
// cheaper, and is under the draw's high half by less than this.
const roughness = 45

type States = [[u64; lanes]; 4]

// Returns a number from 0 to `n - 1`, which is the draw's if `is_sure`.
pub inline fn scale(rough: u32, n: u32) -> u32 { u32((u64(rough) * n) >> 32) }

// Returns false if the number is in doubt, or the draw might be passed over.
pub inline fn is_sure(rough: u32, n: u32) -> Bool {
  doubt = if n > u32.max_value() / roughness { u32.max_value() } else { n *% roughness }
  rough *% n +% doubt > doubt
}

// Most draws pick one of the `parts`. `position` counts this round's draws that have been used.
pub type Draws {
  pub readonly parts: u32,
  position: Size,
  next_round: States,
  checkpoints: List<States>,
  rough: List<u32>,    // this round's values, in the order that they were made
  tops: List<u16>,     // their high halves, which are quicker to search
  watched: List<u16>,  // the lowest top of each part that's watched in this round
  marks: List<u64>,    // a bit for each position whose part is in doubt or may be watched
} where rough.size == round_size and tops.size == round_size and position <= round_size

pub fn Draws.new(parts: u32) -> Draws {
  var state = first_state, next_round: States = [[0; lanes]; 4]
  for lane in 0..lanes {
    for word in 0..4 { next_round[word][lane] = state[word] }
    state = advanced(state, stretch)
  }

  Draws {
    parts,
    position: round_size,
    next_round,
    checkpoints: List.filled(stretch / checkpoint_every, next_round),
    rough: List.filled(round_size, u32(0)),
    tops: List.filled(round_size, u16(0)),
    watched: [],
    marks: List.filled(round_size / 64, u64(0)),
  }
}

// Returns a number from 0 to `n - 1`.
pub inline fn Draws.below(edit self, n: u32) -> u32 {
  if @position == round_size { @start_round() }
  draw = @peek(0)
  if not is_sure(draw, n) { return u32(@exactly_below(n)) }
  @position += 1
  scale(draw, n)
}

pub inline fn Draws.skip(edit self, count: Size) {
  require @position + count <= round_size

  @position += count
}

// Returns a coming draw's rough value. Past the end of the round, it starts again from the
// beginning.
pub inline fn Draws.peek(self, ahead: u32) -> u32 { @at(u32(@position) +% ahead) }

inline fn Draws.at(self, position: u32) -> u32 {
  @rough[position % stretch * lanes + position / stretch % lanes]
}

// Each round starts with no part watched.
pub fn Draws.is_watching(self) -> Bool { not @watched.is_empty() }

pub fn Draws.watch(edit self, parts: [u32]) {
  known = @watched.size
  for part in parts { @watched.push_unique(u16((Int(part) << 16) / @parts)) }
  if @watched.size == known { return }

  width = u16(min((1 << 16).ceil_div(@parts), u16.max_value()))
  mark_ranges(@tops, @watched[known..], width, edit @marks)
}

// Returns how many draws in a row, in this round, certainly pick a part that isn't a target. Every
// target has to be watched.
pub inline fn Draws.misses_ahead(self, is_target: fn(u32) -> Bool) -> Size {
  var at = @position
  while at < round_size {
    rest = @marks[at / 64] >> (at % 64)
    if rest == 0 {
      at += 64 - at % 64
      continue
    }

    at += rest.trailing_zeros()
    rough = @at(u32(at))
    part = if is_sure(rough, @parts) {
      scale(rough, @parts)
    } else {
      u32(@exactly(at, @parts) else break)
    }

    if is_target(part) { break }
    at += 1
  }

  at - @position
}

// `found` has a bit for each value from the index `first` on.
inline fn mark(first: Size, found: u64, edit marks: [u64]) {
  var rest = found
  while rest != 0 {
    index = first + rest.trailing_zeros()
    position = index % lanes * stretch + index / lanes
    marks[position / 64] |= u64(1) << (position % 64)
    rest &= rest - 1
  }
}

// Marks each top that's from one of the `lows` to `width` above it.
simd fn mark_ranges(tops: [u16], lows: [u16], width: u16, edit marks: [u64]) {
  require tops.size == round_size

  for at in 0..round_size by 64 {
    var left = [u16.max_value(); 32], right = [u16.max_value(); 32]
    for low in lows {
      for k in 0..32 { left[k] = min(left[k], tops[at + k] -% low) }
      for k in 0..32 { right[k] = min(right[k], tops[at + 32 + k] -% low) }
    }

    high_half = u64(masks.bitmask_x32(k => right[k] <= width)) << 32
    mark(at, masks.bitmask_x32(k => left[k] <= width) | high_half, edit marks)
  }
}

fn Draws.exactly_below(edit self, n: u64) -> u64 {
  loop {
    if @position == round_size { @start_round() }
    @position += 1
    if @exactly(@position - 1, n) is some(number) { return number }
  }
}

// Returns none for a draw that would make some numbers likelier, which `Rng.below` passes over.
fn Draws.exactly(self, position: Size, n: u64) -> u64? {
  (lane, steps) = (position / stretch, position % stretch)
  [a, b, c, d] = @checkpoints[steps / checkpoint_every]
  checkpoint = [a[lane], b[lane], c[lane], d[lane]]
  draw = (advanced(checkpoint, steps % checkpoint_every)[1] *% 5).rotate_left(7) *% 9
  if draw *% n < (0 -% n) % n { none } else { draw.mul_high(n) }
}

fn advanced(state: [u64; 4], steps: Size) -> [u64; 4] {
  var a = state[0], b = state[1], c = state[2], d = state[3]
  for _ in 0..steps {
    (a, b, c, d) = (a ^ d ^ b, a ^ c ^ b, a ^ c ^ (b <<% 17), (d ^ b).rotate_left(45))
  }

  [a, b, c, d]
}

fn Draws.start_round(edit self) {
  @marks.fill(0)
  @watched.clear()
  make_round(edit @next_round, @parts, edit @checkpoints, edit @rough, edit @tops, edit @marks)
  @position = 0
}

simd fn make_round(
  edit start: States,
  parts: u32,
  edit checkpoints: [States],
  edit rough: [u32],
  edit tops: [u16],
  edit marks: [u64],
) {
  require checkpoints.size == stretch / checkpoint_every
  require rough.size == round_size, tops.size == round_size

  var states: States = [[0; lanes]; 4]
  copy_states(start, edit states)
  for index, edit checkpoint in checkpoints {
    copy_states(states, edit checkpoint)
    for row in index * checkpoint_every / 4..(index + 1) * checkpoint_every / 4 {
      var words = [u64(0); 32], values = [u32(0); 32]
      for step in 0..4 {
        for lane in 0..lanes { words[step * lanes + lane] = states[1][lane] }
        advance(edit states)
      }

      for k in 0..32 { values[k] = u32.wrap(words[k] >> 25) }
      for k in 0..32 { values[k] = values[k] *% roughness }
      for k in 0..32 { rough[row * 32 + k] = values[k] }
      for k in 0..32 { tops[row * 32 + k] = u16(values[k] >> 16) }
      mark(row * 32, masks.bitmask_x32(k => not is_sure(values[k], parts)), edit marks)
    }
  }

  var sum: States = [[0; lanes]; 4]
  for bit in 0..256 {
    mask = 0 -% ((leap[bit / 64] >> (bit % 64)) & 1)
    for word in 0..4 {
      for lane in 0..lanes { sum[word][lane] ^= states[word][lane] & mask }
    }

    advance(edit states)
  }

  copy_states(sum, edit start)
}

inline fn advance(edit states: States) {
  var a = [u64(0); lanes], b = [u64(0); lanes], c = [u64(0); lanes], d = [u64(0); lanes]
  for k in 0..lanes { a[k] = states[0][k] ^ states[3][k] ^ states[1][k] }
  for k in 0..lanes { b[k] = states[0][k] ^ states[2][k] ^ states[1][k] }
  for k in 0..lanes { c[k] = (states[1][k] <<% 17) ^ states[2][k] ^ states[0][k] }
  for k in 0..lanes { d[k] = (states[3][k] ^ states[1][k]).rotate_left(45) }
  states = [a, b, c, d]
}

// After a plain assignment, the states would be kept in memory and not in registers.
inline fn copy_states(from: States, edit to: States) {
  for word in 0..4 {
    for lane in 0..lanes { to[word][lane] = from[word][lane] }
  }
}
