// Reads the times in a session: 09:30:15, 2027-01-07 09:30 or a number of seconds.
import decimal
import time
import ./input { Mistake }

// Unix time has this many digits until 2286, so a longer number is a date without its separators.
const max_seconds_digits = 10

type Seconds = Decimal(3)

pub type TimeStyle = seconds | clock | date_and_clock

// Each style counts `ms` from its own zero, so only times of one style can be compared.
pub data Timestamp { style: TimeStyle, ms: Int }

// Reads a row's time, given that of the row above.
pub fn next_timestamp(cell: Str, previous: Timestamp?, line: Int) -> Timestamp {
  if is_too_large_for_seconds(cell) {
    fail Mistake {
      line,
      message: "\"{cell}\" is too large to be a number of seconds "
        + "(write a date as 2027-01-07 09:30:15)",
    }
  }

  timestamp = read_timestamp(cell) else fail Mistake {
    line,
    message: "\"{cell}\" isn't a time such as 09:30:15, 2027-01-07 09:30 or a number of seconds",
  }

  before = previous else return timestamp
  if timestamp.style != before.style {
    fail Mistake { line, message: "the time isn't written in the same way as the one above" }
  }

  if timestamp.ms < before.ms {
    fail Mistake { line, message: "the time goes backward (add dates if the session spans days)" }
  }

  timestamp
}

// This goes by the digits, since a float would round 9999999999.9999999 up to the limit.
fn is_too_large_for_seconds(cell: Str) -> Bool {
  if cell.size <= max_seconds_digits and not cell.has('e') and not cell.has('E') { return false }

  written = decimal.split(cell) else return false
  (digits, scale) = written.significant()
  not written.is_negative and digits.size + scale > max_seconds_digits
}

pub fn read_timestamp(cell: Str) -> Timestamp? {
  // This is only a shortcut for the usual whole seconds. The next case gives the same answer.
  if cell.parse_digits(10) is some(whole) and whole < 10.pow(max_seconds_digits) {
    return Timestamp { style: :seconds, ms: whole * 1000 }
  }

  if cell.to_float() is some(number) {
    seconds = try Seconds.from_float(number, :half_even)
    return if seconds.units < 0 { none } else { Timestamp { style: :seconds, ms: seconds.units } }
  }

  (first, rest) = cell.cut(if cell.has('T') { 'T' } else { ' ' })
  clock = (try read_clock(rest else first)).ms_since_midnight()
  if rest is none { return Timestamp { style: :clock, ms: clock } }
  Timestamp { style: :date_and_clock, ms: (try time.Date.read(first)).start_of_day().ms() + clock }
}

// A spreadsheet drops the hour's leading zero, which the library needs.
fn read_clock(text: Str) -> time.TimeOfDay? {
  if text.get(1) == ':' { time.TimeOfDay.parse("0{text}") } else { time.TimeOfDay.parse(text) }
}
