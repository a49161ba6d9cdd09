// Writes the picking sheet.
part kit_sheet

import unicode { Align }
import ./advice { Suggestion }
import ./allotment { Allotment, Trial }
import ./batch { Batch, Doubt }
import ./circuit { Circuit }
import ./division { Division }
import ./kits { Kits }
import ./long_table { Column }
import ./orders { Order }
import ./plan { Plan }
import ./position { Position }
import ./standby { Standbys }

// Returns the sheet's sections, which need a blank line between them. `standbys` is none if they
// weren't asked for.
pub fn sections(
  batch: Batch,
  division: Division,
  suggestions: [Suggestion],
  standbys: Standbys?,
) -> List<Text> {
  // No sheet is written for sets or kits that break a rule, or that were made for other parts or
  // another list.
  proved require division.is_valid_for(batch.curves)
  proved require picks_no_position_twice(division.plan(), batch)
  proved require if standbys is some(chosen) {
    standby.are_safe(chosen, division.plan().sets, division.circuits(), suggestions, batch.curves)
  }

  plan = division.plan()
  circuits = division.circuits()
  var all: List<Text> = [summary(batch, plan, standbys)]
  var labels: List<Column> = [set_numbers(plan)]
  match division {
    :by_circuit(_, _) => all += [shortages(circuits, plan), totals(circuits, plan)]
    :by_instrument(order, allotted) => {
      all += [
        unit_shortages(order, allotted),
        instruments(order, allotted.kits),
        kit_totals(order, plan),
      ]
      labels.push(unit_names(order, allotted.kits))
    }
  }

  all.push(sets(batch, circuits, plan, labels, standbys))
  all.push(picks(batch, circuits, plan, labels, standbys))
  all.push(to_measure_again(batch, circuits, suggestions))
  all.retain(section => not section.is_empty())
  all
}

spec fn picks_no_position_twice(plan: Plan, batch: Batch) -> Bool {
  every s, first in plan.sets {
    every t, second in plan.sets {
      every i, a in first.parts {
        every j, b in second.parts {
          batch.positions.get(a) is some(one)
            and batch.positions.get(b) is some(other)
            and (one.key != other.key or (s == t and i == j))
        }
      }
    }
  }
}

fn summary(batch: Batch, plan: Plan, standbys: Standbys?) -> Text {
  (usable, held_back) = (batch.positions.size, batch.held_back.size)
  picked = plan.sets.sum(set => set.parts.size)
  on_standby = standbys?.count(part => part is not none) else 0
  standby_count = if standbys is none { "" } else { "{on_standby.with_commas()} on standby, " }
  spare = usable - picked - on_standby
  "PICKING SHEET\n{(usable + held_back).with_noun("part")}: {picked.with_commas()} in sets, "
    + "{standby_count}{spare.with_commas()} spare, {held_back.with_commas()} held back\n"
}

fn shortages(circuits: [Circuit], plan: Plan) -> Text {
  var rows = List<List<Text>>()
  for index, circuit in circuits {
    missing = plan.missing[index]
    if missing > 0 {
      rows.push([circuit.name, "short by {missing.with_noun(circuit.kind.name)}"])
    }
  }

  shortage_section(rows)
}

fn shortage_section(rows: [List<Text>]) -> Text {
  if rows.is_empty() { "No shortages.\n" } else { "SHORTAGES\n{unicode.format_table(rows, [])}" }
}

fn totals(circuits: [Circuit], plan: Plan) -> Text {
  headings = ["Circuit", "Kind", "Wanted", "Made", "Tolerance", "Worst"]
  rows = circuit_totals(circuits, plan)
  section("BUILD LIST", headings, [:left, :left, :right, :right, :right, :right], rows)
}

fn circuit_totals(circuits: [Circuit], plan: Plan) -> List<List<Text>> {
  List.filled_by(circuits.size, index => {
    circuit = circuits[index]
    spreads =
      plan.sets.filter_map(set => if set.circuit == index { some(set.spread) } else { none })
    worst = if spreads.max() is some(spread) { microvolts(spread) } else { "-" }
    row: List<Text> = [
      circuit.name,
      circuit.kind.name,
      circuit.sets.with_commas(),
      spreads.size.with_commas(),
      microvolts(circuit.tolerance),
      worst,
    ]
    row
  })
}

fn set_numbers(plan: Plan) -> Column {
  Column("Set", :right, List.filled_by(plan.sets.size, index => index + 1), number => "#{number}")
}

// In this section and the next, `labels` has the columns that name each set's bag.
fn sets(
  batch: Batch,
  circuits: [Circuit],
  plan: Plan,
  labels: [Column],
  standbys: Standbys?,
) -> Text {
  if plan.sets.is_empty() { return "" }

  var columns = labels + [
    Column("Circuit", :left, circuits, circuit => circuit.name)
      .select(plan.sets, set => set.circuit),
    Column("Worst", :right, plan.sets, set => microvolts(set.spread)),
    Column("Parts", :left, plan.sets, set => names_of(set.parts, batch)),
  ]

  if standbys is some(chosen) {
    columns.push(Column("Standby", :left, chosen, part => standby_name(part, batch)))
  }

  long_table.format("SETS", columns)
}

fn picks(
  batch: Batch,
  circuits: [Circuit],
  plan: Plan,
  labels: [Column],
  standbys: Standbys?,
) -> Text {
  if plan.sets.is_empty() { return "" }

  rows = picks_in_tray_order(batch, plan, standbys)
  var columns: List<Column> = [
    Column("", :left, ["[ ]"], box => box).select(rows, _ => 0),
    Column("Position", :left, rows, pick => batch.positions[pick.part].name),
  ]

  for label in labels { columns.push(label.select(rows, pick => pick.set)) }

  // Each circuit's name is followed by the one that its standbys get.
  names = circuits.flat_map(circuit => [circuit.name, "{circuit.name} (standby)"])
  columns.push(
    Column("Circuit", :left, names, name => name)
      .select(rows, pick => 2 * plan.sets[pick.set].circuit + Int(pick.is_standby))
  )

  long_table.format("PICK BY TRAY POSITION", columns)
}

// A part, and the index of the set whose bag it goes in.
data Pick { part: u32, set: u32, is_standby: Bool }

// Parts are numbered in tray order, so the picker crosses each tray once.
fn picks_in_tray_order(batch: Batch, plan: Plan, standbys: Standbys?) -> List<Pick> {
  var set_of: List<u32?> = List.filled(batch.positions.size, none)
  for index, set in plan.sets {
    for part in set.parts { set_of[part] = u32(index) }
    if standbys is some(chosen) and chosen[index] is some(part) { set_of[part] = u32(index) }
  }

  var rows = List<Pick>()
  rows.reserve(set_of.size)
  for part, found in set_of {
    set = found else continue
    is_standby = standbys is some(chosen) and chosen[set] == part
    rows.push(Pick { part: u32(part), set, is_standby })
  }

  rows
}

fn to_measure_again(batch: Batch, circuits: [Circuit], suggestions: [Suggestion]) -> Text {
  var entries = List<(Position, Text)>()
  for held in batch.held_back { entries.push((held.position, explain_doubt(held.doubt))) }
  for suggestion in suggestions {
    entries.push(
      (batch.positions[suggestion.part], explain_suggestion(suggestion, batch, circuits))
    )
  }

  var rows = List<List<Text>>()
  for (position, why) in entries.sorted_by(entry => entry.0.key) { rows.push([position.name, why]) }
  section("MEASURE AGAIN", ["Position", "Why"], [], rows)
}

fn explain_suggestion(suggestion: Suggestion, batch: Batch, circuits: [Circuit]) -> Text {
  "spare: " + match suggestion.reason {
    :near_miss(index, group) => {
      others = names_of(group.parts().filter(part => part != suggestion.part), batch)
      excess = microvolts(group.spread - circuits[index].tolerance)
      "with {others}, it misses {circuits[index].name} by {excess}"
    }
    :odd_shape(error) => "its curve has a kink of {microvolts(error)}, so check its contacts"
  }
}

fn explain_doubt(doubt: Doubt) -> Text {
  "held back: " + match doubt {
    :missing_voltage => "a voltage is missing"
    :no_reference_before => "the reference wasn't read before it"
    :no_reference_after => "the reference wasn't read after it"
    :reference_moved(amount) => "the reference moved {microvolts(amount)} around it"
    :far_from_reference(amount) => "it's {microvolts(amount)} from the reference, so may be dead"
    :flat => "it reads flat, so may be dead"
    :readings_disagree(amount) => "two readings of it differ by {microvolts(amount)}"
  }
}

// A section with no rows is left out.
fn section(title: Str, headings: [Str], alignments: [Align], rows: [List<Text>]) -> Text {
  if rows.is_empty() { return "" }
  var table: List<List<Text>> = [headings.map(heading => "{heading}")]
  table.extend(rows)
  "{title}\n{unicode.format_table(table, alignments)}"
}

fn standby_name(standby: Size?, batch: Batch) -> Str {
  if standby is some(part) { batch.positions[part].name } else { "-" }
}

fn names_of(parts: [Size], batch: Batch) -> Text {
  var text = ""
  text.reserve(parts.sum(part => batch.positions[part].name.size + ", ".size))
  for at, part in parts.sorted() {
    if at > 0 { text.add(", ") }
    text.add(batch.positions[part].name)
  }

  text
}

fn microvolts(amount: Int) -> Text { "{amount.with_commas()} uV" }
