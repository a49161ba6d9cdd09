const limits = Limits { max_drift: 500, max_offset: 100_000, max_disagreement: 50 }

// Screens rows of a position and two voltages, taken a second apart, and lists what became of each.
fn outcome(rows: [Str]) -> Text {
  var text = "time,position,10uA,1mA\n"
  for second, row in rows { text.add("{second},{row}\n") }
  batch = screen(session.parse(text), limits)

  var entries = List<Text>()
  for part, position in batch.positions { entries.push("{position.name} {batch.curves[part]}") }
  for held in batch.held_back { entries.push("{held.position.name} {held.doubt}") }
  entries.join("; ")
}

const steady = "REF,0.5,0.6"

test "equal parts get equal curves while the room warms and cools" {
  expect outcome([
    steady,
    "A10,0.49985,0.59985",
    "REF,0.4996,0.5996",
    "A9,0.49975,0.59975",
    "REF,0.4998,0.5998",
  ]) == "A9 [50, 50]; A10 [50, 50]"
}

test "a part needs every voltage, and a reference on each side" {
  expect outcome(["A1,0.5,0.6", steady, "A2,0.5,", steady, "A3,0.5,0.6"])
    == "A1 no_reference_before; A2 missing_voltage; A3 no_reference_after"
}

test "a jump in the reference, at any current, holds back the parts beside it" {
  expect outcome([steady, "A1,0.5,0.6", "REF,0.5,0.5995"]) == "A1 [0, 250]"
  expect outcome([steady, "A1,0.5,0.6", "REF,0.5,0.599499"]) == "A1 reference_moved(501)"
}

test "shorted and open parts are held back" {
  expect outcome([steady, "A1,0,0", "A2,5,5", "A3,0.4,0.7", "A4,0.5,0.700001", steady])
    == "A3 [-100000, 100000]; A1 far_from_reference(600000); A2 far_from_reference(4500000); "
      + "A4 far_from_reference(100001)"
}

test "a part that's measured again is one part, and its latest reading counts" {
  expect outcome([steady, "A1,0.5,0.6", "a-01,0.5,0.60005", steady]) == "a-01 [0, 50]"
  expect outcome([steady, "A1,0,0", "A1,0.5,0.6", steady]) == "A1 [0, 0]"
  expect outcome([steady, "A1,0.5,0.6", "A1,,", steady]) == "A1 missing_voltage"
}

test "readings that disagree need another, which agrees" {
  (first, second) = ("A1,0.5,0.6", "A1,0.5,0.600051")
  expect outcome([steady, first, second, steady]) == "A1 readings_disagree(51)"
  expect outcome([steady, first, "A1,,", second, steady]) == "A1 readings_disagree(51)"
  expect outcome([steady, first, second, second, steady]) == "A1 [0, 51]"
}
