import ./circuit { Kind, tolerance_range }
import ./helpers { mistake_in }

test "reads pairs and quartets" {
  expect parse_circuits("{header}\n\"VCO, left\",pair,3,50\nVCA, Quartet ,0,0\n") == [
    Circuit { name: "VCO, left", kind: :pair, sets: 3, tolerance: 50 },
    Circuit { name: "VCA", kind: :quartet, sets: 0, tolerance: 0 },
  ]
}

test "a mistake is reported with its line" {
  expect mistake_in(each("", "circuit,kind,sets,tolerance_mv"), parse)
    .starts_with("1: expected the header")
  expect mistake_in(each(header, "{header}\nVCO,pair,0,50"), parse)
    == "1: the build list asks for no sets"
  expect mistake_in("{header}\n,pair,1,50", parse) == "2: the circuit has no name"
  expect mistake_in("{header}\nVCO,trio,1,50", parse) == "2: \"trio\" isn't pair or quartet"
  expect mistake_in("{header}\nVCO,pair,-1,50", parse) == "2: \"-1\" isn't a number of sets"
  expect mistake_in("{header}\nVCO,pair,1,{each("0.5", "-1", "")}", parse)
    .contains("isn't a whole number")
}

test "a circuit that wants no sets has no say in the range of tolerances" {
  expect tolerance_range(parse_circuits("{header}\nA,pair,1,90\nB,pair,0,5\nC,quartet,2,50"))
    == (50, 90)
}

test "the header tells the two forms apart, and a mistyped one is shown its own form" {
  expect parse("{header}\ninstrument,pair,1,50") is :by_circuit(_)

  start = each("instrument,units", "\u{feff}Instrument , UNITS", "\r\n\"instrument\",units")
  expect parse("{start},{header}\nVoice,1,VCO,pair,1,50") is :by_instrument(_)

  mistyped = each("instrument", "instruments,units", "units,instrument")
  expect parse("{mistyped},{header}\n") fails Mistake {
    line: 1,
    message: "expected the header instrument,units,circuit,kind,sets,tolerance_uv",
  }
}

// Few names, so that they often repeat. Only ASCII letters have their case ignored.
table Name | spelling: Str | circuit: Int {
  upper    | "VCO"         | 0
  lower    | "vco"         | 0
  quoted   | "\" Vco \""   | 0
  longer   | "VCO 2"       | 1
  accented | "É"           | 2
  small    | "é"           | 3
}

data Entry { name: Name, kind: Kind, is_wanted: Bool, is_for_lead: Bool }

test "either form of list is refused at the first row whose sets would have another's label" (
  entries: List<Entry>,
) {
  has_instruments = each(false, true)
  var text = if has_instruments { "instrument,units,{header}\nDrum,1," } else { "{header}\n" }
  text.add("Noise,pair,1,50\n")

  var labels = List<(Str, Int)>(), repeat: Int? = none
  for at, entry in entries {
    (instrument, units) = if entry.is_for_lead { ("Lead", 0) } else { ("Voice", 2) }
    if has_instruments { text.add("{instrument},{units},") }
    sets = Int(entry.is_wanted or has_instruments)
    text.add("{entry.name.spelling},{entry.kind.name},{sets},{at}\n")

    label = (if has_instruments { instrument } else { "" }, entry.name.circuit)
    if repeat is none and labels.has(label) { repeat = at }
    labels.push(label)
  }

  if repeat is some(at) {
    expect mistake_in(text, parse).starts_with("{at + 3}: ")
    expect mistake_in(text, parse).contains("already has a circuit named")
  } else {
    expect parse(text).circuits().size == entries.size + 1
  }
}
