// Voltages in whole microvolts: their range, when they read flat, and how a cell is read as one.
import decimal

// No transistor tester reads more than 100 V, so a larger number is in the wrong unit.
pub const max_reading = 100_000_000

pub type Microvolts = Int where -max_reading <= it <= max_reading

// The same, in half the memory.
pub type Voltage = i32 where -max_reading <= it <= max_reading

// A dead tester or part reads the same at every current, to within this many microvolts.
const max_flat = 1000

// The most decimal places at which 100 V fits in an Int, and a microvolt in those units.
const fine_places = 16
const fine_microvolt = 10_000_000_000

// A live transistor's voltage changes with its current. With one current, it's at least not 0 V.
pub spec fn is_live(voltages: [Voltage]) -> Bool {
  if voltages.size == 1 {
    voltages[0] < -max_flat or voltages[0] > max_flat
  } else {
    any high in voltages {
      any low in voltages { high - low > max_flat }
    }
  }
}

pub fn is_flat(voltages: [Voltage]) -> Bool {
  claim result == not is_live(voltages)

  (some(lowest), some(highest)) = (voltages.min(), voltages.max()) else panic("there's a voltage")
  swing: Int = if voltages.size == 1 { highest.abs() } else { highest - lowest }
  swing <= max_flat
}

pub inline fn read_voltage(cell: Str) -> Microvolts? {
  claim same as read_any_voltage

  usual = read_usual_voltage(cell) else return read_any_voltage(cell)
  proof usual_form_is_exact(cell)
  usual
}

fn read_any_voltage(cell: Str) -> Microvolts? {
  // The number that's written is rounded to the nearest microvolt, with ties to even, and is only
  // refused if that's beyond 100 V.
  claim if decimal.read(cell, fine_places) is some(exact) {
    if result is some(voltage) {
      twice_error = 2 * max(voltage * fine_microvolt - exact, exact - voltage * fine_microvolt)
      twice_error < fine_microvolt or (twice_error == fine_microvolt and voltage % 2 == 0)
    } else {
      2 * max(exact, -exact) > (2 * max_reading + 1) * fine_microvolt
    }
  }

  fine = decimal.read(cell, fine_places) else try decimal.read(try shortened(cell), fine_places)
  Microvolts.of(try fine.mul_div(1, fine_microvolt, :half_even))
}

// Returns a number with at most `fine_places` that rounds to the same microvolt. A final 1 stands
// for the digits that are dropped, so that what's just past a tie doesn't become one.
fn shortened(cell: Str) -> Text? {
  written = try decimal.split(cell)
  (digits, scale) = written.significant()
  sign = if written.is_negative { "-" } else { "" }
  if scale >= -fine_places { return "{sign}0{digits}e{scale}" }
  "{sign}{digits.first_bytes(max(digits.size + scale + fine_places - 1, 0))}1e-{fine_places}"
}

// The usual form, 0.541203, is read all at once as the digits 00541203.
inline fn read_usual_voltage(cell: [u8]) -> Microvolts? {
  claim (result is not none) == is_usual(cell)
  claim if result is some(voltage) { voltage == usual_value(cell) }

  if cell.size != 8 or cell[1] != '.' { return none }
  bytes = cell.load_le64(0)
  prove every k in 0..8 { byte_of(bytes, k) == cell[k] }
  Microvolts.of(join_digits(try digits_in(bytes)))
}

spec fn is_usual(cell: [u8]) -> Bool {
  cell.size == 8 and every k in 0..8 {
    if k == 1 { cell[k] == '.' } else { '0' <= cell[k] <= '9' }
  }
}

spec fn usual_value(cell: [u8]) -> Int {
  require cell.size == 8

  (cell[0] - '0') * 1_000_000
    + (cell[2] - '0') * 100_000
    + (cell[3] - '0') * 10_000
    + (cell[4] - '0') * 1000
    + (cell[5] - '0') * 100
    + (cell[6] - '0') * 10
    + (cell[7] - '0')
}

proof fn usual_form_is_exact(cell: Str) {
  require is_usual(cell)
  claim decimal.read(cell, fine_places) is some(exact)
    and exact == usual_value(cell) * fine_microvolt
}

// Returns a digit's value in each byte, with a zero first and without the second byte.
inline fn digits_in(bytes: u64) -> u64? {
  claim (result is not none) == every k in 0..8 { k == 1 or '0' <= byte_of(bytes, k) <= '9' }
  claim if result is some(digits) {
    byte_of(digits, 0) == 0
      and byte_of(digits, 1) == byte_of(bytes, 0) - '0'
      and every k in 2..8 { byte_of(digits, k) == byte_of(bytes, k) - '0' }
  }

  digits = ((bytes & ~0xffff) | ((bytes & 0xff) << 8) | 0x30) ^ 0x3030_3030_3030_3030
  if (digits | (digits +% 0x0606_0606_0606_0606)) & 0xf0f0_f0f0_f0f0_f0f0 != 0 { return none }
  digits
}

inline fn join_digits(digits: u64) -> Int {
  proved require every k in 0..8 { byte_of(digits, k) <= 9 }
  claim result
    == byte_of(digits, 0) * 10_000_000
      + byte_of(digits, 1) * 1_000_000
      + byte_of(digits, 2) * 100_000
      + byte_of(digits, 3) * 10_000
      + byte_of(digits, 4) * 1000
      + byte_of(digits, 5) * 100
      + byte_of(digits, 6) * 10
      + byte_of(digits, 7)

  twos = (digits *% 10 +% (digits >> 8)) & 0x00ff_00ff_00ff_00ff

  fours = (twos *% 100 +% (twos >> 16)) & 0x0000_ffff_0000_ffff

  // Each half holds the value of four digits.
  prove Int(fours & 0xffff) == 100 * byte_of(twos, 0) + byte_of(twos, 2) by bits
  prove Int(fours >> 32) == 100 * byte_of(twos, 4) + byte_of(twos, 6) by bits  // likewise
  Int(fours & 0xffff) * 10_000 + Int(fours >> 32)
}

spec fn byte_of(word: u64, k: Int) -> Int {
  require 0 <= k < 8

  Int((word >> (8 * k)) & 0xff)
}
