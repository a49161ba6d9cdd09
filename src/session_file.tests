import sim
import ./helpers { mistake_in }
import ./session { Reference }

const header = "time,position,10uA,1 mA\n"

test "reads references and parts, as a spreadsheet saves them" {
  session =
    parse("\u{feff}Time,Position,10µA,1mA\r\n0,ref,0.5,0.6\r\n,,,\r\n2.5, A1 ,0.51,-0.61\r\n")
  expect session.currents == 2
  expect session.references == [Reference { time: 0, voltages: [500_000, 600_000] }]
  [reading] = session.readings else panic("there's one reading")
  expect reading.position.name == "A1" and reading.time == 2500 and reading.references_before == 1
  expect reading.voltages == :complete([510_000, -610_000])
}

test "an empty cell is a failed reading" {
  expect parse("{header}0,REF,0.5,0.6\n1,A1,,0.6").readings[0].voltages
    == :incomplete([none, 600_000])
}

type Day = Int where 1 <= it <= 28
type Minute = Int where 0 <= it < 60

test "a date and time with no separators is never taken for seconds" (day: Day, minute: Minute) {
  date = each("197001", "202712") + day.zero_pad(2)
  time = date + each("00", "09", "23") + minute.zero_pad(2) + each("", "59", "59.25", "59250")
  expect mistake_in("{header}{time},REF,0.5,0.6", parse).starts_with("2: \"{time}\" is too large")
}

test "a number is seconds just if it's under ten billion, however it's written" (drawn: u64) {
  whole = each(0, 9_999_999_999, 10_000_000_000, drawn % 20_000_000_000, drawn)
  (fraction, ms) = each(("", 0), ("25", 250), ("9".repeat(20), 1000))
  number = each("", "+", "000") + each(
    "{whole}" + if fraction == "" { "" } else { ".{fraction}" },
    "{whole}{fraction}00e-{fraction.size + 2}",
    ".{whole}{fraction}E+{"{whole}".size}",
  )

  text = "{header}{number},REF,0.5,0.6"
  if whole < 10_000_000_000 {
    expect parse(text).references[0].time == Int(whole) * 1000 + ms
  } else {
    expect mistake_in(text, parse).starts_with("2: \"{number}\" is too large")
  }
}

test "a number that no float can hold is too large too" {
  number = each("1e999", "1e99999999999999999999", "9".repeat(400))
  expect mistake_in("{header}{number},REF,0.5,0.6", parse)
    .starts_with("2: \"{number}\" is too large")
}

test "a mistake is reported with its line" {
  expect mistake_in(each("", "position,time,1mA", "time,position"), parse)
    .starts_with("1: expected a header")
  expect mistake_in("time,position,1mA,temp", parse).starts_with("1: the column \"temp\"")
  expect mistake_in("{header}0,A1,0.5,0.6", parse).starts_with("1: no row has the position REF")
  expect mistake_in("{header}0,REF,0.5,", parse).starts_with("2: the reference part needs")
  expect mistake_in("{header}0,REF,0.5", parse).starts_with("2: ")
  expect mistake_in("{header}0,,0.5,0.6", parse).starts_with("2: \"\" isn't a tray position")
  expect mistake_in("{header}0,REF,612.3,0.6", parse)
    .starts_with("2: \"612.3\" isn't a number of volts")
  expect mistake_in("{header}noon,REF,0.5,0.6", parse).starts_with("2: \"noon\" isn't a time")
  expect mistake_in("{header}5,REF,0.5,0.6\n\n4,A1,0.5,0.6", parse)
    .starts_with("4: the time goes backward")
  expect mistake_in("{header}5,REF,0.5,0.6\n09:00,A1,0.5,0.6", parse)
    .starts_with("3: the time isn't written")
}

test "the reference may stray 0.1 V from its first reading, at any current, in any number of steps" {
  start = "{header}0,REF,0.5,0.6\n1,REF,0.45,0.65\n2,REF,"
  expect mistake_in(start + each("0.4,0.7", "0.6,0.5"), parse) == "no mistake"
  expect mistake_in(start + each("0.399999,0.6", "0.5,0.700001"), parse)
    .starts_with("4: the reference is 100,001 uV from its first reading")
}

test "a reference is flat if its highest and lowest whole microvolts are within 1,000" {
  start = "time,position,10uA,100uA,1mA\n0,REF,0.5,0.52,0.54\n1,REF,"
  expect mistake_in(start + each("0.5,0.501001,0.5", "0.5005,0.499999,0.501"), parse)
    == "no mistake"
  expect mistake_in(start + each("0.5,0.5,0.5", "0.501,0.5,0.5005", "0.5,0.5,0.5010004"), parse)
    .starts_with("3: the reference reads flat")
}

test "a lone voltage is flat within 1,000 uV of zero" {
  start = "time,position,1mA\n0,REF,{each("", "-")}"
  expect mistake_in(start + each("0.001001", "5"), parse) == "no mistake"
  expect mistake_in(start + each("0", "0.001"), parse).starts_with("2: the reference reads flat")
}

test "a flat row that has also strayed is reported as straying, unless it comes first" {
  expect mistake_in("{header}0,REF,0.5,0.6\n1,REF,0,0", parse)
    .starts_with("3: the reference is 600,000 uV")
  expect mistake_in("{header}0,REF,0,0\n1,REF,0.5,0.6", parse)
    .starts_with("2: the reference reads flat")
}

test "a position's first word decides whether it's the reference, a mistake or a part" {
  before = each("", "-", "_ ./:", "2", "0-", "T1-", "P")
  word = each("REF", "ref", "rEf", "REFERENCE", "Reference", "RE", "R-EF", "REFS", "References")
  after = each("", "-", "0", "2", "-b", " 1 A", ".ERENCE")
  name = before + word + after
  text = "{header}0,REF,0.5,0.6\n1,{name},0.5,0.6"

  is_first = before is "" | "-" | "_ ./:"
  is_split = word == "R-EF" and after is "" | "-"
  if is_first and word.lower_ascii() == "ref" and after is "" | "-" {
    expect parse(text).references.size == 2
  } else if is_first and (word.lower_ascii() is "ref" | "reference" or is_split) {
    expect mistake_in(text.trim_suffix(each("", "0.6")), parse)
      == "3: \"{name}\" can't be a part's position (the reference is written REF)"
  } else {
    expect parse(text).readings.map(reading => reading.position.name) == [name]
  }
}

table Stem  | text: Str {
  letters   | "ABC"
  mixed     | "AB1"
  digits    | "A11"
  zero      | "A0B"
  no_zero   | "AB"
  reference | "REF"
  longer    | "PREF"
}

// Each of `cuts` puts a separator after one of the stem's characters.
data Spelling { stem: Stem, cuts: [Bool; 4], is_lower: Bool }

fn Spelling.name(self) -> Text {
  var name = ""
  for at, byte in @stem.text.bytes {
    name.push(if @is_lower { byte.lower_ascii() } else { byte })
    if @cuts[at] { name.add(sim.one_of([" ", "-", "_", ".", "/", ":", " - "])) }
  }

  "{name.trim()}"
}

// Returns where there's a separator between two characters of one kind.
fn Spelling.cuts_between(self, is_of_kind: fn(u8) -> Bool) -> List<Int> {
  var cuts = List<Int>()
  for at in 0..@stem.text.size - 1 {
    if @cuts[at] and is_of_kind(@stem.text[at]) and is_of_kind(@stem.text[at + 1]) { cuts.push(at) }
  }

  cuts
}

fn Spelling.socket(self) -> (Stem, List<Int>) { (@stem, @cuts_between(byte => byte.is_digit())) }
fn Spelling.words(self) -> List<Int> { @cuts_between(byte => byte.is_letter()) }

test "one socket is never two parts, and only a row that would make it so is refused" (
  spellings: List<Spelling>,
) {
  names = spellings.map(spelling => spelling.name())
  var text: Text = header
  for at, name in names { text.add("{at},{name},0.5,0.6\n") }
  text.add("{names.size},REF,0.5,0.6")

  for at, spelling in spellings {
    first = spellings.find_where(other => other.socket() == spelling.socket()) else at
    is_reference = spelling.stem == :reference
    if spelling.words() != if is_reference { [] } else { spellings[first].words() } {
      expect mistake_in(text, parse).starts_with("{at + 2}: \"{names[at]}\"")
      expect mistake_in(text, parse)
        .contains(if is_reference { "REF" } else { "\"{names[first]}\"" })
      return
    }
  }

  parts = spellings.filter(spelling => spelling.stem != :reference)
  expect Set.of(parse(text).readings.map(reading => reading.position.key)).size
    == Set.of(parts.map(spelling => spelling.socket())).size
}

// Each has two ways to write it.
table Cell | texts: (Str, Str) {
  empty    | ("", "\"\"")
  zero     | ("0", "-0.0000004")
  live     | ("0.66", "660.000e-3")
}

table Place | names: (Str, Str) {
  reference | ("REF", "ref")
  first     | ("A1", "a-01")
  second    | ("A2", "a 2")
}

// It's pasted again straight after itself, or after the last row with its time, or both.
data Taken { is_later: Bool, place: Place, cells: (Cell, Cell), pastes: (Bool, Bool) }

test "pasted rows change nothing, and every other row counts" (rows: List<Taken>) {
  var once = "{header}0,REF,0,0\n", pasted = copy once, waiting = "", time = 0
  var kept = List<(Int, Place, (Cell, Cell))>()
  for row in rows {
    if row.is_later {
      time += 1
      pasted.add(replace(edit waiting, ""))
    }

    (low, high) = if row.place == :reference { (Cell.zero, Cell.zero) } else { row.cells }
    original = "{time},{row.place.names.0},{low.texts.0},{high.texts.0}\n"
    once.add(original)
    pasted.add(original)
    if row.place == :reference { continue }

    kept.push_unique((time, row.place, row.cells))
    respelled = "{time}.0,{row.place.names.1},{low.texts.1},{high.texts.1}\n"
    if row.pastes.0 { pasted.add(original) }
    if row.pastes.1 { waiting.add(respelled) }
  }

  session = parse(pasted + waiting, is_bridge: true)
  expect session == parse(once, is_bridge: true)
  expect session.references.size == 1 + rows.count(row => row.place == :reference)
  expect session.readings.map(reading => (reading.time, reading.position.name[..]))
    == kept.map(((second, place, _)) => (second * 1000, place.names.0))
}

test "a row that's pasted after a later one still goes backward" {
  expect mistake_in("{header}0,REF,0.5,0.6\n1,A1,0.5,0.6\n2,A2,0.5,0.6\n1,A1,0.5,0.6", parse)
    .starts_with("5: the time goes backward")
}
