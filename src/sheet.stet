// Writes the picking sheet.
import unicode { Align }
import ./advice { Suggestion }
import ./batch { Batch, Doubt }
import ./build_list { Circuit }
import ./plan { Plan }
import ./position { Position }

pub fn write(batch: Batch, circuits: [Circuit], plan: Plan, suggestions: [Suggestion]) -> Text {
  [
    summary(batch, plan),
    shortages(circuits, plan),
    totals(circuits, plan),
    sets(batch, circuits, plan),
    picks(batch, circuits, plan),
    to_measure_again(batch, circuits, suggestions),
  ]
    .filter(section => not section.is_empty())
    .join("\n")
}

fn summary(batch: Batch, plan: Plan) -> Text {
  (usable, held_back) = (batch.positions.size, batch.held_back.size)
  picked = plan.sets.sum(set => set.parts.size)
  "PICKING SHEET\n{(usable + held_back).with_noun("part")}: {picked.with_commas()} in sets, "
    + "{(usable - picked).with_commas()} spare, {held_back.with_commas()} held back\n"
}

fn shortages(circuits: [Circuit], plan: Plan) -> Text {
  var rows = List<List<Text>>()
  for index, circuit in circuits {
    missing = plan.missing[index]
    if missing > 0 {
      rows.push([circuit.name, "short by {missing.with_noun(circuit.kind.name)}"])
    }
  }

  if rows.is_empty() { "No shortages.\n" } else { "SHORTAGES\n{unicode.format_table(rows, [])}" }
}

fn totals(circuits: [Circuit], plan: Plan) -> Text {
  rows = List.filled_by(circuits.size, index => {
    circuit = circuits[index]
    spreads = plan.sets.filter(set => set.circuit == index).map(set => set.spread)
    worst = if spreads.max() is some(spread) { microvolts(spread) } else { "-" }
    row: List<Text> = [
      circuit.name,
      circuit.kind.name,
      circuit.sets.with_commas(),
      spreads.size.with_commas(),
      microvolts(circuit.tolerance),
      worst,
    ]
    row
  })

  headings = ["Circuit", "Kind", "Wanted", "Made", "Tolerance", "Worst"]
  section("BUILD LIST", headings, [:left, :left, :right, :right, :right, :right], rows)
}

fn sets(batch: Batch, circuits: [Circuit], plan: Plan) -> Text {
  var rows = List<List<Text>>()
  for index, set in plan.sets {
    parts = names_of(set.parts, batch)
    rows.push([set_label(index), circuits[set.circuit].name, microvolts(set.spread), parts])
  }

  section("SETS", ["Set", "Circuit", "Worst", "Parts"], [:right, :left, :right], rows)
}

// Parts are numbered in tray order, so the picker crosses each tray once.
fn picks(batch: Batch, circuits: [Circuit], plan: Plan) -> Text {
  var places = List<(Size, Size)>()
  for index, set in plan.sets {
    for part in set.parts { places.push((part, index)) }
  }

  var rows = List<List<Text>>()
  for (part, index) in places.sorted() {
    circuit = circuits[plan.sets[index].circuit]
    rows.push(["[ ]", batch.positions[part].name, set_label(index), circuit.name])
  }

  section("PICK BY TRAY POSITION", ["", "Position", "Set", "Circuit"], [:left, :left, :right], rows)
}

fn to_measure_again(batch: Batch, circuits: [Circuit], suggestions: [Suggestion]) -> Text {
  var entries = List<(Position, Text)>()
  for held in batch.held_back { entries.push((held.position, explain_doubt(held.doubt))) }
  for suggestion in suggestions {
    entries.push(
      (batch.positions[suggestion.part], explain_suggestion(suggestion, batch, circuits))
    )
  }

  var rows = List<List<Text>>()
  for (position, why) in entries.sorted_by(entry => entry.0.key) { rows.push([position.name, why]) }
  section("MEASURE AGAIN", ["Position", "Why"], [], rows)
}

fn explain_suggestion(suggestion: Suggestion, batch: Batch, circuits: [Circuit]) -> Text {
  "spare: " + match suggestion.reason {
    :near_miss(index, group) => {
      others = names_of(group.parts().filter(part => part != suggestion.part), batch)
      excess = microvolts(group.spread - circuits[index].tolerance)
      "with {others}, it misses {circuits[index].name} by {excess}"
    }
    :odd_shape(error) => "its curve has a kink of {microvolts(error)}, so check its contacts"
  }
}

fn explain_doubt(doubt: Doubt) -> Text {
  "held back: " + match doubt {
    :missing_voltage => "a voltage is missing"
    :no_reference_before => "the reference wasn't read before it"
    :no_reference_after => "the reference wasn't read after it"
    :reference_moved(amount) => "the reference moved {microvolts(amount)} around it"
    :far_from_reference(amount) => "it's {microvolts(amount)} from the reference, so may be dead"
    :readings_disagree(amount) => "two readings of it differ by {microvolts(amount)}"
  }
}

// A section with no rows is left out.
fn section(title: Str, headings: [Str], alignments: [Align], rows: [List<Text>]) -> Text {
  if rows.is_empty() { return "" }
  var table: List<List<Text>> = [headings.map(heading => "{heading}")]
  table.extend(rows)
  "{title}\n{unicode.format_table(table, alignments)}"
}

fn names_of(parts: [Size], batch: Batch) -> Text {
  parts.sorted().map(part => batch.positions[part].name).join(", ")
}

fn set_label(index: Size) -> Text { "#{index + 1}" }
fn microvolts(amount: Int) -> Text { "{amount.with_commas()} uV" }
