// Writes what's only on the sheet for an order of instruments.
part of sheet

// Returns the name of each set's unit, in the plan's order.
fn unit_names(order: Order, made: Kits) -> Column {
  var names = List<Text>()
  for index, instrument in order.instruments {
    for unit, kit in made.units[index] { names.grow_by(kit.size, "{instrument.name} {unit + 1}") }
  }

  Column("Unit", :left, names, name => name)
}

fn unit_shortages(order: Order, allotted: Allotment) -> Text {
  var rows = List<List<Text>>()
  for trial in allotted.trials {
    units = allotted.kits.missing[trial.instrument].with_noun("unit")
    name = order.instruments[trial.instrument].name
    rows.push([name, "short by {units}: the next lacks {lacking(trial)}"])
  }

  shortage_section(rows)
}

fn lacking(trial: Trial) -> Text {
  var lacks = List<Text>()
  for index, circuit in trial.circuits {
    missing = trial.missing[index]
    if missing > 0 {
      lacks.push("{missing.with_noun(circuit.kind.name)} for {circuit.name}")
    }
  }

  lacks.join(", ")
}

fn instruments(order: Order, made: Kits) -> Text {
  var rows = List<List<Text>>()
  for index, instrument in order.instruments {
    count = made.units[index].size
    rows.push([instrument.name, instrument.units.with_commas(), count.with_commas()])
  }

  section("INSTRUMENTS", ["Instrument", "Wanted", "Made"], [:left, :right, :right], rows)
}

fn kit_totals(order: Order, plan: Plan) -> Text {
  var rows = circuit_totals(order.circuits(), plan)
  for index, row in order.rows {
    rows[index].insert(0, order.instruments[row.instrument].name)
  }

  headings = ["Instrument", "Circuit", "Kind", "Wanted", "Made", "Tolerance", "Worst"]
  section("BUILD LIST", headings, [:left, :left, :left, :right, :right, :right, :right], rows)
}
