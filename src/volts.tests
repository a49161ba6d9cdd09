type Volts = Decimal(6)

test "volts round to the nearest microvolt" {
  expect read_voltage("+6.12345600E-01") == 612_346
  expect read_voltage("0.6123454") == 612_345
  expect read_voltage("0.6123455") == 612_346 and read_voltage("0.6123465") == 612_346
  expect read_voltage("-100") == -100_000_000
  expect read_voltage(each("100.000001", "9.9E37", "nan", "inf", "OL")) is none
}

test "whole microvolts are read exactly" (microvolts: Microvolts) {
  expect read_voltage(Volts.units(microvolts).text()) == microvolts
}

test "the usual form of a voltage is read like any other, with any byte in any place" {
  var cell = copy "9.876543".bytes
  cell[each(0..8)] = u8(each(0..128))
  text = try cell.utf8()
  expect read_voltage(text) == read_any_voltage(text)
}

test "a digit past a tie counts, however far off it is" {
  zeros = "0".repeat(each(0..30))
  expect read_voltage("12.3456785{zeros}") == 12_345_678
  expect read_voltage("12.3456785{zeros}1") == 12_345_679
  expect read_voltage("-1.23456785{zeros}1e1") == -12_345_679
  expect read_voltage("12.3456774{"9".repeat(zeros.size)}") == 12_345_677
}

test "an exponent may be of any length" {
  expect read_voltage(each("1e-30", "-1e-99999999999999999999", "0e99999", "0.0e-99999")) == 0
  expect read_voltage("5e-0001") == 500_000
  expect read_voltage(each("1e99999", "1e99999999999999999999", "", ".", "e5", "1e")) is none
}

test "a float that's written in full is read as its nearest microvolt" (microvolts: Microvolts) {
  expect read_voltage((F64(microvolts) / 1e6).to_fixed(25)) == microvolts
}
