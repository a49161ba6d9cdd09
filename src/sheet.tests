import ./batch { Limits, screen }
import ./drift { Curve, widest_offset }
import ./helpers { scattered }
import ./lineup { Lineup }
import ./matching
import ./session_file

fn plain_sets(batch: Batch, circuits: [Circuit], plan: Plan, standbys: Standbys?) -> Text {
  var rows = List<List<Text>>()
  for index, set in plan.sets {
    parts = names_of(set.parts, batch)
    rows.push([set_label(index), circuits[set.circuit].name, microvolts(set.spread), parts])
    if standbys is some(chosen) { rows[index].push(standby_name(chosen[index], batch)) }
  }

  var headings: List<Str> = ["Set", "Circuit", "Worst", "Parts"]
  if standbys is not none { headings.push("Standby") }
  section("SETS", headings, [:right, :left, :right], rows)
}

fn plain_picks(batch: Batch, circuits: [Circuit], plan: Plan, standbys: Standbys?) -> Text {
  var places = List<(Size, Size, Str)>()
  for index, set in plan.sets {
    for part in set.parts { places.push((part, index, "")) }
    if standbys is some(chosen) and chosen[index] is some(part) {
      places.push((part, index, " (standby)"))
    }
  }

  var rows = List<List<Text>>()
  for (part, index, mark) in places.sorted() {
    circuit = circuits[plan.sets[index].circuit]
    rows.push(["[ ]", batch.positions[part].name, set_label(index), circuit.name + mark])
  }

  section("PICK BY TRAY POSITION", ["", "Position", "Set", "Circuit"], [:left, :left, :right], rows)
}

fn set_label(index: Size) -> Text { "#{index + 1}" }

// The reference reads zero, so each part's curve is as given.
fn batch_of(curves: [Curve], prefix: Str) -> Batch {
  var rows = ""
  for part, curve in curves { rows.add("0,{prefix}{part},{curve[0]}e-6,{curve[1]}e-6\n") }
  measured =
    session_file.parse("time,position,1uA,1mA\n0,REF,0,0\n{rows}0,REF,0,0\n", is_bridge: true)
  screen(measured, Limits { max_drift: 0, max_offset: widest_offset, max_disagreement: 0 })
}

test "the long sections are laid out as the library would, whatever a circuit is called" {
  name = each("V", "A much longer name", "濾波器のペア", "two\nlines\t", "\u{200e}", "a \u{200e}")
  parts = each(0, 2, 30, 400)
  (prefix, scatter) = each(("A", 20), ("Drawer 7 ", 900_000))
  circuits = [
    Circuit { name: "A circuit that gets no sets", kind: :pair, sets: 0, tolerance: 5 },
    Circuit { name: "Filter", kind: :quartet, sets: 3, tolerance: 2_000_000 },
    Circuit { name, kind: :pair, sets: 150, tolerance: 2_000_000 },
  ]

  curves = scattered(1, parts, 2, scatter, 9)
  batch = batch_of(curves, prefix)
  plan = matching.divide(curves, circuits, Lineup(curves, 2))
  chosen = standby.choose(plan.sets, circuits, [0, 1, 2], [], Lineup(curves, 2))
  for standbys in [none, some(chosen)] {
    expect sets(batch, circuits, plan, [set_numbers(plan)], standbys)
      == plain_sets(batch, circuits, plan, standbys)
    expect picks(batch, circuits, plan, [set_numbers(plan)], standbys)
      == plain_picks(batch, circuits, plan, standbys)
  }
}
