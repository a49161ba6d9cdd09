// Writes the picking sheet.
part kit_sheet

import unicode { Align }
import ./advice { Suggestion }
import ./allotment { Allotment, Trial }
import ./batch { Batch, Doubt }
import ./build_list { Circuit }
import ./kits { Kits }
import ./orders { Order }
import ./plan { Plan, keep_the_rules }
import ./position { Position }
import ./shortage { serves_tightest_first }
import ./standby { Standbys }

const standby_mark = " (standby)"

// Returns the sheet's sections, which need a blank line between them. `standbys` is none if they
// weren't asked for.
pub fn sections(
  batch: Batch,
  circuits: [Circuit],
  plan: Plan,
  suggestions: [Suggestion],
  standbys: Standbys?,
) -> List<Text> {
  // No sheet is written for a plan that breaks a rule, or that was made for other parts or
  // circuits.
  proved require keep_the_rules(plan.sets, circuits, batch.curves), plan.states_shortages(circuits)
  proved require serves_tightest_first(plan, circuits, batch.curves)
  proved require picks_no_position_twice(plan, batch)
  proved require if standbys is some(chosen) {
    standby.are_safe(chosen, plan.sets, circuits, suggestions, batch.curves)
  }

  var all: List<Text> = [
    summary(batch, plan, standbys),
    shortages(circuits, plan),
    totals(circuits, plan),
    sets(batch, circuits, plan, standbys),
    picks(batch, circuits, plan, standbys else []),
    to_measure_again(batch, circuits, suggestions),
  ]

  all.retain(section => not section.is_empty())
  all
}

spec fn picks_no_position_twice(plan: Plan, batch: Batch) -> Bool {
  every s, first in plan.sets {
    every t, second in plan.sets {
      every i, a in first.parts {
        every j, b in second.parts {
          batch.positions.get(a) is some(one)
            and batch.positions.get(b) is some(other)
            and (one.key != other.key or (s == t and i == j))
        }
      }
    }
  }
}

fn summary(batch: Batch, plan: Plan, standbys: Standbys?) -> Text {
  (usable, held_back) = (batch.positions.size, batch.held_back.size)
  picked = plan.sets.sum(set => set.parts.size)
  on_standby = standbys?.count(part => part is not none) else 0
  standby_count = if standbys is none { "" } else { "{on_standby.with_commas()} on standby, " }
  spare = usable - picked - on_standby
  "PICKING SHEET\n{(usable + held_back).with_noun("part")}: {picked.with_commas()} in sets, "
    + "{standby_count}{spare.with_commas()} spare, {held_back.with_commas()} held back\n"
}

fn shortages(circuits: [Circuit], plan: Plan) -> Text {
  var rows = List<List<Text>>()
  for index, circuit in circuits {
    missing = plan.missing[index]
    if missing > 0 {
      rows.push([circuit.name, "short by {missing.with_noun(circuit.kind.name)}"])
    }
  }

  shortage_section(rows)
}

fn shortage_section(rows: [List<Text>]) -> Text {
  if rows.is_empty() { "No shortages.\n" } else { "SHORTAGES\n{unicode.format_table(rows, [])}" }
}

fn totals(circuits: [Circuit], plan: Plan) -> Text {
  headings = ["Circuit", "Kind", "Wanted", "Made", "Tolerance", "Worst"]
  rows = circuit_totals(circuits, plan)
  section("BUILD LIST", headings, [:left, :left, :right, :right, :right, :right], rows)
}

fn circuit_totals(circuits: [Circuit], plan: Plan) -> List<List<Text>> {
  List.filled_by(circuits.size, index => {
    circuit = circuits[index]
    spreads =
      plan.sets.filter_map(set => if set.circuit == index { some(set.spread) } else { none })
    worst = if spreads.max() is some(spread) { microvolts(spread) } else { "-" }
    row: List<Text> = [
      circuit.name,
      circuit.kind.name,
      circuit.sets.with_commas(),
      spreads.size.with_commas(),
      microvolts(circuit.tolerance),
      worst,
    ]
    row
  })
}

// This section and the next are long, so they're written straight out, without a text for each
// cell.
fn sets(batch: Batch, circuits: [Circuit], plan: Plan, standbys: Standbys?) -> Text {
  widest = plan.sets.max_by(set => set.spread)?.spread else return ""
  (label_width, worst_width) = (label_width_of(plan), max("Worst".size, microvolts(widest).size))
  names = circuit_column(circuits, plan, is_last: false)

  var text = "SETS\n{"Set".pad_start(label_width)}{names[0]}{"Worst".pad_start(worst_width)}  Parts"
  var parts_width = "Parts".size
  if standbys is not none {
    for set in plan.sets {
      parts_width = max(parts_width, names_of(set.parts, batch).size)
    }

    add_spaces(edit text, parts_width - "Parts".size)
    text.add("  Standby")
  }

  text.push('\n')
  for index, set in plan.sets {
    add_label(edit text, index, label_width)
    text.add(names[set.circuit + 1])
    worst = set.spread.with_commas()
    add_spaces(edit text, worst_width - worst.size - " uV".size)
    text.add("{worst} uV  ")
    parts_end = text.size + parts_width
    add_names(edit text, set.parts, batch)
    if standbys is some(chosen) {
      add_spaces(edit text, parts_end - text.size)
      text.add("  {standby_name(chosen[index], batch)}")
    }

    text.push('\n')
  }

  text
}

// Parts are numbered in tray order, so the picker crosses each tray once.
fn picks(batch: Batch, circuits: [Circuit], plan: Plan, standbys: Standbys) -> Text {
  if plan.sets.is_empty() { return "" }
  var set_of: List<u32?> = List.filled(batch.positions.size, none)
  var position_width = "Position".size
  for index, set in plan.sets {
    for part in set.parts {
      set_of[part] = u32(index)
      position_width = max(position_width, batch.positions[part].name.size)
    }
  }

  for index, standby in standbys {
    part = standby else continue
    set_of[part] = u32(index)
    position_width = max(position_width, batch.positions[part].name.size)
  }

  label_width = label_width_of(plan)
  names = circuit_column(circuits, plan, is_last: true)
  marked_names = circuit_column(circuits, plan, is_last: true, mark: standby_mark)
  var text = "PICK BY TRAY POSITION\n"
  text.add("     {"Position".pad_end(position_width)}  {"Set".pad_start(label_width)}{names[0]}\n")
  for part, position in batch.positions {
    index = set_of[part] else continue
    text.add("[ ]  {position.name}")
    add_label(edit text, index, position_width - position.name.size + 2 + label_width)
    row = plan.sets[index].circuit + 1
    text.add(if standbys.get(index) == some(part) { marked_names[row] } else { names[row] })
    text.push('\n')
  }

  text
}

// Returns the heading and then each circuit's name as `format_table` would show them, which is made
// safe to print, and with the spaces on either side.
fn circuit_column(circuits: [Circuit], plan: Plan, is_last: Bool, mark: Str = "") -> List<Text> {
  var rows: List<List<Text>> = [["|", "Circuit"]]
  for index, circuit in circuits {
    rows.push(["|", if plan.missing[index] < circuit.sets { circuit.name + mark } else { "" }])
  }

  if not is_last {
    for edit row in rows { row.push("|") }
  }

  unicode.format_table(rows, []).lines().map(line => "{line[1..line.size - Int(not is_last)]}")
}

fn label_width_of(plan: Plan) -> Size { max("Set".size, "#{plan.sets.size}".size) }

fn add_label(edit text: Text, index: Size, width: Int) {
  add_spaces(edit text, width - (index + 1).ilog10() - 2)
  text.add("#{index + 1}")
}

fn add_spaces(edit text: Text, count: Int) {
  for _ in 0..count { text.push(' ') }
}

fn to_measure_again(batch: Batch, circuits: [Circuit], suggestions: [Suggestion]) -> Text {
  var entries = List<(Position, Text)>()
  for held in batch.held_back { entries.push((held.position, explain_doubt(held.doubt))) }
  for suggestion in suggestions {
    entries.push(
      (batch.positions[suggestion.part], explain_suggestion(suggestion, batch, circuits))
    )
  }

  var rows = List<List<Text>>()
  for (position, why) in entries.sorted_by(entry => entry.0.key) { rows.push([position.name, why]) }
  section("MEASURE AGAIN", ["Position", "Why"], [], rows)
}

fn explain_suggestion(suggestion: Suggestion, batch: Batch, circuits: [Circuit]) -> Text {
  "spare: " + match suggestion.reason {
    :near_miss(index, group) => {
      others = names_of(group.parts().filter(part => part != suggestion.part), batch)
      excess = microvolts(group.spread - circuits[index].tolerance)
      "with {others}, it misses {circuits[index].name} by {excess}"
    }
    :odd_shape(error) => "its curve has a kink of {microvolts(error)}, so check its contacts"
  }
}

fn explain_doubt(doubt: Doubt) -> Text {
  "held back: " + match doubt {
    :missing_voltage => "a voltage is missing"
    :no_reference_before => "the reference wasn't read before it"
    :no_reference_after => "the reference wasn't read after it"
    :reference_moved(amount) => "the reference moved {microvolts(amount)} around it"
    :far_from_reference(amount) => "it's {microvolts(amount)} from the reference, so may be dead"
    :flat => "it reads flat, so may be dead"
    :readings_disagree(amount) => "two readings of it differ by {microvolts(amount)}"
  }
}

// A section with no rows is left out.
fn section(title: Str, headings: [Str], alignments: [Align], rows: [List<Text>]) -> Text {
  if rows.is_empty() { return "" }
  var table: List<List<Text>> = [headings.map(heading => "{heading}")]
  table.extend(rows)
  "{title}\n{unicode.format_table(table, alignments)}"
}

fn standby_name(standby: Size?, batch: Batch) -> Str {
  if standby is some(part) { batch.positions[part].name } else { "-" }
}

fn names_of(parts: [Size], batch: Batch) -> Text {
  var text = ""
  add_names(edit text, parts, batch)
  text
}

fn add_names(edit text: Text, parts: [Size], batch: Batch) {
  for at, part in parts.sorted() {
    if at > 0 { text.add(", ") }
    text.add(batch.positions[part].name)
  }
}

fn microvolts(amount: Int) -> Text { "{amount.with_commas()} uV" }
