// Removes room drift. The room moves every part's voltage along with the reference part's, so a
// part is described by its offset from what the reference would have read at the same moment.
import ./session { Reference }
import ./volts { Microvolts, Voltage, max_reading }

// No two voltages can be farther apart than this.
pub const widest_offset = 2 * max_reading

// In microvolts. It has 32 bits so that a vector holds many of them.
pub type Offset = i32 where -widest_offset <= it <= widest_offset

// A part's offset at each test current.
pub type Curve = List<Offset>

// What the reference would have read at a time between two of its readings.
pub spec fn reference_at(time: Int, current: Int, before: Reference, after: Reference) -> Int {
  (from, to) = (before.voltages.get(current) else 0, after.voltages.get(current) else 0)
  from
    + if before.time < after.time {
      rounded((to - from) * (time - before.time), after.time - before.time)
    } else {
      rounded(to - from, 2)
    }
}

// The nearest whole number to a fraction, with ties to even.
spec fn rounded(top: Int, bottom: Int) -> Int {
  require bottom > 0
  claim -bottom <= 2 * (result * bottom - top) <= bottom

  (below, rest) = (top.floor_div(bottom), top.floor_mod(bottom))
  if 2 * rest > bottom or (2 * rest == bottom and below % 2 != 0) { below + 1 } else { below }
}

// A part that stays `offset` from a steadily drifting reference gets just that offset, whenever
// it's measured and however fast the room drifts.
pub proof fn steady_drift_is_removed(
  voltages: [Voltage],
  time: Int,
  before: Reference,
  after: Reference,
  current: Size,
  offset: Int,
) {
  require before.time <= time <= after.time, before.time < after.time
  require current < voltages.size, voltages.size == before.voltages.size == after.voltages.size
  require (voltages[current] - offset - before.voltages[current]) * (after.time - before.time)
    == (after.voltages[current] - before.voltages[current]) * (time - before.time)
  claim if correct(voltages, time, before, after) returns curve { curve[current] == offset }
}

// Returns the curve of a part that was measured between two readings of the reference.
pub fn correct(voltages: [Voltage], time: Int, before: Reference, after: Reference) -> Curve {
  require before.time <= time <= after.time
  claim result.size == voltages.size
  claim every current, offset in result {
    offset == voltages[current] - reference_at(time, current, before, after)
  }

  // With a coarse clock, all three can have the same time. The part is then taken to be halfway.
  (elapsed, span) = if before.time == after.time {
    (1, 2)
  } else {
    (time - before.time, after.time - before.time)
  }

  List.filled_by(voltages.size, current => {
    reference = interpolate(before.voltages[current], after.voltages[current], elapsed, span)
    Offset(voltages[current] - reference)
  })
}

// Returns the voltage that's `elapsed / span` of the way from `from` to `to`.
fn interpolate(from: Microvolts, to: Microvolts, elapsed: Int, span: Int) -> Microvolts {
  require 0 <= elapsed <= span, span > 0

  claim result == from + rounded((to - from) * elapsed, span)

  // It's within half a microvolt of the straight line.
  claim -span <= 2 * ((result - from) * span - (to - from) * elapsed) <= span

  // It never invents more drift than the reference showed.
  claim min(from, to) <= result <= max(from, to)

  from + ((to - from).mul_div(elapsed, span, :half_even) else panic("a share of a change fits"))
}

test "the reference is interpolated by time, at each current" {
  before = Reference { time: 1000, voltages: [500_000, 600_000] }
  after = Reference { time: 5000, voltages: [500_400, 599_797] }
  expect correct([500_000, 600_000], 1000, before, after) == [0, 0]
  expect correct([500_000, 600_000], 2000, before, after) == [-100, 51]
  expect correct([500_000, 600_000], 5000, before, after) == [-400, 203]
}

test "readings with the same time use the middle of the two references" {
  before = Reference { time: 7, voltages: [100] }
  expect correct([0], 7, before, Reference { time: 7, voltages: [200] }) == [-150]
}

test "the widest readings over the longest session fit" {
  before = Reference { time: 0, voltages: [-max_reading] }
  after = Reference { time: Int.max_value(), voltages: [max_reading] }
  expect correct([-max_reading], Int.max_value() - 1, before, after) == [-widest_offset]
}

test "steady drift doesn't change a part's curve" (offset: i16, rate: i8, wait: u8, rest: u8) {
  end = Int(wait) + rest
  before = Reference { time: 0, voltages: [600_000] }
  after = Reference { time: end, voltages: [Voltage(600_000 + rate * end)] }
  expect correct([Voltage(600_000 + Int(rate) * wait + offset)], wait, before, after)
    == [Offset(offset)]
}
