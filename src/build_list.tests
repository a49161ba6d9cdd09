fn mistake_in(text: Str) -> Text {
  _ = parse(text) catch e { return "{e.line}: {e.message}" }
  "no mistake"
}

test "reads pairs and quartets" {
  expect parse_plain("{header}\n\"VCO, left\",pair,3,50\nVCA, Quartet ,0,0\n") == [
    Circuit { name: "VCO, left", kind: :pair, sets: 3, tolerance: 50 },
    Circuit { name: "VCA", kind: :quartet, sets: 0, tolerance: 0 },
  ]
}

test "a mistake is reported with its line" {
  expect mistake_in(each("", "circuit,kind,sets,tolerance_mv"))
    .starts_with("1: expected the header")
  expect mistake_in(each(header, "{header}\nVCO,pair,0,50")) == "1: the build list asks for no sets"
  expect mistake_in("{header}\n,pair,1,50") == "2: the circuit has no name"
  expect mistake_in("{header}\nVCO,trio,1,50") == "2: \"trio\" isn't pair or quartet"
  expect mistake_in("{header}\nVCO,pair,-1,50") == "2: \"-1\" isn't a number of sets"
  expect mistake_in("{header}\nVCO,pair,1,{each("0.5", "-1", "")}").contains("isn't a whole number")
}

test "a circuit that wants no sets has no say in the range of tolerances" {
  expect tolerance_range(parse_plain("{header}\nA,pair,1,90\nB,pair,0,5\nC,quartet,2,50"))
    == (50, 90)
}

test "the header tells the two forms apart, and a mistyped one is shown its own form" {
  expect parse("{header}\ninstrument,pair,1,50") is :plain(_)

  start = each("instrument,units", "\u{feff}Instrument , UNITS", "\r\n\"instrument\",units")
  expect parse("{start},{header}\nVoice,1,VCO,pair,1,50") is :instruments(_)

  mistyped = each("instrument", "instruments,units", "units,instrument")
  expect parse("{mistyped},{header}\n") fails Mistake {
    line: 1,
    message: "expected the header instrument,units,circuit,kind,sets,tolerance_uv",
  }
}
