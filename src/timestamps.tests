test "whole seconds are read like any others" (number: u64) {
  seconds = number % 10_000_000_000_000
  expect read_timestamp("{seconds}") == read_timestamp("{seconds}.0")
}

test "reads each style of time" {
  expect read_timestamp("90.25")?.ms == 90_250
  expect read_timestamp("09:30")?.ms == 34_200_000
  expect read_timestamp(each("1970-01-02 00:00:01", "1970-01-02T00:00:01"))?.ms == 86_401_000
  expect read_timestamp(each("", "-1", "1e300", "25:00", "2027-02-30 09:00")) is none
}

type Sixty = Int where 0 <= it < 60

test "a clock time means the same with or without its hour's leading zero" (
  minute: Sixty,
  second: Sixty,
) {
  hour = each(0..24)
  (date, style, midnight) = each(
    ("", TimeStyle.clock, 0),
    ("1970-01-03 ", TimeStyle.date_and_clock, 172_800_000),
    ("1970-01-03T", TimeStyle.date_and_clock, 172_800_000),
  )
  (seconds, ms) = each(
    ("", 0),
    (":{second.zero_pad(2)}", second * 1000),
    (":{second.zero_pad(2)}.25", second * 1000 + 250),
  )

  expect read_timestamp("{date}{hour.zero_pad(each(1, 2))}:{minute.zero_pad(2)}{seconds}")
    == Timestamp { style, ms: midnight + (hour * 60 + minute) * 60_000 + ms }
}

test "other ways to write a time are refused, however many digits the hour has" {
  (date, hour) = (each("", "2027-01-07 ", "2027-01-07T"), each("9", "09"))
  rest = each(":", ":5", ":5:00", ":05:0", ":60", ":05Z", ":05:00+01:00", ":05 AM", ":05:00pm")
  expect read_timestamp(date + hour + rest) is none
  expect read_timestamp(date + each("", "009", "-9", "+9", "x", "é") + ":05") is none
  expect read_timestamp(each("2027-1-7 ", "1/7/2027 ", "2027-01-07  ", "T") + hour + ":05") is none
}
