import ./session_file

const limits = Limits { max_drift: 500, max_offset: 100_000, max_disagreement: 50 }

// Screens rows of a position and two voltages, taken a second apart, and lists what became of each.
fn outcome(rows: [Str]) -> Text {
  var text = "time,position,10uA,1mA\n"
  for second, row in rows { text.add("{second},{row}\n") }
  entries_of(screen(session_file.parse(text), limits)).join("; ")
}

fn entries_of(batch: Batch) -> List<Text> {
  var entries = List<Text>()
  for part, position in batch.positions { entries.push("{position.name} {batch.curves[part]}") }
  for held in batch.held_back { entries.push("{held.position.name} {held.doubt}") }
  entries
}

const steady = "REF,0.5,0.6"

test "equal parts get equal curves while the room warms and cools" {
  expect outcome([
    steady,
    "A10,0.49985,0.59985",
    "REF,0.4996,0.5996",
    "A9,0.49975,0.59975",
    "REF,0.4998,0.5998",
  ]) == "A9 [50, 50]; A10 [50, 50]"
}

test "a part needs every voltage, and a reference on each side" {
  expect outcome(["A1,0.5,0.6", steady, "A2,0.5,", steady, "A3,0.5,0.6"])
    == "A1 no_reference_before; A2 missing_voltage; A3 no_reference_after"
}

test "a jump in the reference, at any current, holds back the parts beside it" {
  expect outcome([steady, "A1,0.5,0.6", "REF,0.5,0.5995"]) == "A1 [0, 250]"
  expect outcome([steady, "A1,0.5,0.6", "REF,0.5,0.599499"]) == "A1 reference_moved(501)"
}

test "shorted and open parts are held back" {
  expect outcome([steady, "A1,0,0", "A2,5,5", "A3,0.4,0.7", "A4,0.5,0.700001", steady])
    == "A3 [-100000, 100000]; A1 far_from_reference(600000); A2 far_from_reference(4500000); "
      + "A4 far_from_reference(100001)"
}

test "a part is flat by its own voltages, and not by its offsets from a drifting reference" {
  rows = ["REF,0.5,0.52", "A1,0.5,0.501", "A2,0.5,0.501001", "A3,0.501,0.5", "REF,0.5,0.5204"]
  expect outcome(rows) == "A2 [0, -19199]; A1 flat; A3 flat"
}

test "with one test current, a part is flat within 1,000 uV of zero" {
  sign = each("", "-")
  text = "time,position,1mA\n0,REF,0.05\n1,A1,{sign}0.001\n2,A2,{sign}0.001001\n3,REF,0.05"
  batch = screen(session_file.parse(text), limits)
  expect batch.positions.map(position => position.name) == ["A2"]
  expect batch.held_back.map(held => held.doubt) == [:flat]
}

test "a part that's measured again is one part, and its latest reading counts" {
  expect outcome([steady, "A1,0.5,0.6", "a-01,0.5,0.60005", steady]) == "a-01 [0, 50]"
  expect outcome([steady, "A1,0,0", "A1,0.5,0.6", steady]) == "A1 [0, 0]"
  expect outcome([steady, "A1,0.5,0.6", "A1,,", steady]) == "A1 missing_voltage"
}

test "readings that disagree need another, which agrees" {
  (first, second) = ("A1,0.5,0.6", "A1,0.5,0.600051")
  expect outcome([steady, first, second, steady]) == "A1 readings_disagree(51)"
  expect outcome([steady, first, "A1,,", second, steady]) == "A1 readings_disagree(51)"
  expect outcome([steady, first, second, second, steady]) == "A1 [0, 51]"
}

// What any socket reads, with the tester's leads in each state.
table Leads | cells: Str {
  connected | "0.54,0.66"
  shorted   | "0.000002,0.000104"
  open      | "5,5"
  reversed  | "-0.54,-0.66"
}

// The reference is read before and after the parts.
data Stretch { before: Leads, parts: (Leads, Leads), after: Leads }

test "a part that wasn't really measured is never trusted, even if the reference never was" (
  stretches: [Stretch; 2],
) {
  var rows = List<Text>(), measured = List<Text>(), references = List<Leads>()
  for tray, stretch in stretches {
    rows.push("REF,{stretch.before.cells}")
    for socket, leads in [stretch.parts.0, stretch.parts.1] {
      rows.push("T{tray}-{socket},{leads.cells}")
      if leads == :connected { measured.push("T{tray}-{socket}") }
    }

    rows.push("REF,{stretch.after.cells}")
    references.extend([stretch.before, stretch.after])
  }

  // With its leads reversed throughout, a tester reads just as a live one does for PNP parts.
  if references.all(leads => leads == :reversed) { return }
  text = "time,position,10uA,1mA\n" + rows.map(row => "0,{row}\n").join("")
  parsed = session_file.parse(text) catch _ {
    expect references.any(leads => leads != :connected)
    return
  }

  expect screen(parsed, limits).positions.map(position => position.name) == measured
}

// What a live part of each family reads. For the last two, a short is within `max_offset` of that.
table Family | cells: Str    | max_offset: Size {
  silicon    | "0.54,0.66"   | 100_000
  germanium  | "0.035,0.092" | 100_000
  jfet       | "-0.9,-0.5"   | 10_000_000
}

test "a part is trusted just if it was last read live, in any family" (
  family: Family,
  readings: [List<Bool>; 2],
) {
  dead = each(Leads.shorted, Leads.open)
  var rows = "", live = List<Text>()
  for socket, states in readings {
    for is_connected in states {
      rows.add("{rows.size},A{socket},{if is_connected { family.cells } else { dead.cells }}\n")
    }

    if states.last() == true { live.push("A{socket}") }
  }

  text = "time,position,10uA,1mA\n0,REF,{family.cells}\n{rows}{rows.size},REF,{family.cells}"
  batch = screen(session_file.parse(text), Limits { ..limits, max_offset: family.max_offset })
  expect batch.positions.map(position => position.name) == live
  expect batch.held_back.size == readings.count(states => states.last() == false)
}

// Few values, so that parts are often measured again, and times and limits often tie.
table Socket | spelling: Str | part: Str {
  reference  | "ref"         | "REF"
  shouted    | "REF"         | "REF"
  first      | "A1"          | "A1"
  respelled  | "a-01"        | "A1"
  second     | "A2"          | "A2"
}

type Small = Int where 0 <= it <= 3

// The second voltage is written 1,000 uV higher. A part's reading fails if its `luck` is 3.
data Row { wait: Small, socket: Socket, microvolts: (Small, Small), luck: Small }

fn Row.is_reference(self) -> Bool { @socket.part == "REF" }
fn Row.is_complete(self) -> Bool { @is_reference() or @luck < 3 }

// What its cells say. A failed reading has its first voltage, but not its second.
fn Row.cells(self) -> (Str, Int, Int?) {
  (@socket.part, @microvolts.0, if @is_complete() { @microvolts.1 } else { none })
}

fn is_pasted(rows: [Row], at: Size) -> Bool {
  same_time = rows[..=at].find_last_where(row => row.wait > 0) else 0
  rows[same_time..at].any(earlier => earlier.cells() == rows[at].cells())
}

fn worst(a: (Int, Int), b: (Int, Int)) -> Int {
  max(max(a.0 - b.0, b.0 - a.0), max(a.1 - b.1, b.1 - a.1))
}

// Works from the rows themselves, as README.md describes it.
fn plain_curve(rows: [Row], at: Size, is_bridge: Bool) -> (Int, Int) {
  if not rows[at].is_complete() { fail Doubt.missing_voltage }
  before = rows[..at].find_last_where(row => row.is_reference()) else fail Doubt.no_reference_before
  after = at + (rows[at..].find_where(row => row.is_reference()) else fail Doubt.no_reference_after)
  (from, to, taken) = (rows[before].microvolts, rows[after].microvolts, rows[at].microvolts)
  if worst(from, to) > 2 { fail Doubt.reference_moved(worst(from, to)) }

  span = rows[before + 1..=after].sum(row => row.wait)
  elapsed = rows[before + 1..=at].sum(row => row.wait)
  (top, bottom) = if span == 0 { (1, 2) } else { (elapsed, span) }
  curve = (
    taken.0 - from.0 - nearest((to.0 - from.0) * top, bottom),
    taken.1 - from.1 - nearest((to.1 - from.1) * top, bottom),
  )
  if worst(curve, (0, 0)) > 2 { fail Doubt.far_from_reference(worst(curve, (0, 0))) }
  if not is_bridge and 1000 + taken.1 - taken.0 <= 1000 { fail Doubt.flat }
  curve
}

// The even numbers come first, to win a tie.
fn nearest(top: Int, bottom: Int) -> Int {
  [-2, 0, 2, -1, 1].sorted_by(whole => (whole * bottom - top).abs())[0]
}

fn plain_outcome(rows: [Row], part: Str, is_bridge: Bool) -> Text {
  var entry = "", earlier: (Int, Int)? = none
  for at, row in rows {
    if row.socket.part != part or is_pasted(rows, at) { continue }
    curve = plain_curve(rows, at, is_bridge) catch doubt {
      entry = "{row.socket.spelling} {doubt}"
      continue
    }

    gap = worst(curve, earlier else curve)
    entry = "{row.socket.spelling} "
      + if gap > 1 { "readings_disagree({gap})" } else { "[{curve.0}, {curve.1}]" }
    earlier = curve
  }

  entry
}

test "a file's parts get the curves and the reasons that a plain model gives" (
  early: List<Row>,
  middle: Row,
  late: List<Row>,
) {
  is_bridge = each(true, false)
  var rows = early + [Row { ..middle, socket: :reference }] + late
  for edit row in rows {
    // Only a bridge's reference may be flat.
    if row.is_reference() and not is_bridge {
      row.microvolts = (row.microvolts.0 % 2, 2 + row.microvolts.1 % 2)
    }
  }

  var text = "time,position,10uA,1mA\n", time = 0
  for row in rows {
    time += row.wait
    last = if row.is_complete() { "0.00100{row.microvolts.1}" } else { "" }
    text.add("{time},{row.socket.spelling},{row.microvolts.0}e-6,{last}\n")
  }

  measured = session_file.parse(text, is_bridge)
  batch = screen(measured, Limits { max_drift: 2, max_offset: 2, max_disagreement: 1 })
  expected =
    ["A1", "A2"].map(part => plain_outcome(rows, part, is_bridge)).filter(entry => entry != "")
  expect entries_of(batch).sorted() == expected.sorted()
}
