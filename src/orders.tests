import ./helpers { mistake_in, order_of }

const mixed = """
  Voice,40,VCO,pair,3,50
  Prototype,0,VCO,pair,1,5
  VOICE,40,Filter,Quartet,1,250
  """

test "an instrument keeps its first spelling, and its rows needn't be together" {
  order = parse("{header.upper_ascii()}\n{mixed}")
  expect order.instruments
    == [Instrument { name: "Voice", units: 40 }, Instrument { name: "Prototype", units: 0 }]
  expect order.rows.map(row => row.instrument) == [0, 1, 0]
}

test "the circuit list has each row's sets for all the units" {
  order = parse("{header}\n{mixed}")
  expect order.circuits_for([2, 7]).map(circuit => circuit.sets) == [6, 7, 2]
  expect order.circuits() == [
    Circuit { name: "VCO", kind: :pair, sets: 120, tolerance: 50 },
    Circuit { name: "VCO", kind: :pair, sets: 0, tolerance: 5 },
    Circuit { name: "Filter", kind: :quartet, sets: 40, tolerance: 250 },
  ]
}

test "a number is refused just outside its range" {
  expect mistake_in("Voice,{each(1, 1_000_000)},VCO,pair,{each(1, 1000)},50", order_of)
    == "no mistake"

  units = each("-1", "1000001", "", "1.5", "99999999999999999999")
  expect mistake_in("Voice,{units},VCO,pair,1,50", order_of)
    == "2: \"{units}\" isn't a number of units from 0 to 1000000"

  sets = each("0", "1001")
  expect mistake_in("Voice,1,VCO,pair,{sets},50", order_of)
    == "2: \"{sets}\" isn't a number of sets from 1 to 1000"
}

test "a row's own mistakes are reported with its line" {
  expect mistake_in(" ,1,VCO,pair,1,50", order_of) == "2: the instrument has no name"
  expect mistake_in("Voice,1,,pair,1,50", order_of) == "2: the circuit has no name"
  expect mistake_in("Voice,1,VCO,trio,1,50", order_of) == "2: \"trio\" isn't pair or quartet"
  expect mistake_in("Voice,1,VCO,pair,-1,50", order_of) == "2: \"-1\" isn't a number of sets"
  expect mistake_in("Voice,1,VCO,pair,1,0.5", order_of)
    .starts_with("2: \"0.5\" isn't a whole number")
}

test "the first row that disagrees with an earlier one is reported" {
  later = each("", "\nFuzz,1,Input,trio,1,50", "\ntoo,few", "\n\"open")
  expect mistake_in("{mixed}\nvoice,41,VCA,pair,1,50{later}", order_of)
    == "5: \"voice\" has 41 units here, but 40 in its first row"
  expect mistake_in("{mixed}\nVoice,40,vco,pair,1,99{later}", order_of)
    == "5: \"Voice\" already has a circuit named \"vco\""
  expect mistake_in("{mixed}\nPrototype,0,VCO,pair,1,5{later}", order_of).starts_with("5: ")
}

test "a list that orders nothing is refused" {
  expect mistake_in(each("", "Voice,0,VCO,pair,1,50"), order_of)
    == "1: the build list orders no units"
}
