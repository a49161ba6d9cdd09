fn rows_of(text: Str) -> Text {
  var log = ""
  each_row(text, (cells, line) => log.add("{line} {cells};")) catch e {
    log.add("{e.line}: {e.message}")
  }

  log
}

fn plain_rows_of(text: Str) -> Text {
  var log = ""
  {
    var reader = csv.named_reader(text, ',')
    while reader.next() {
      cells = reader.row.map(cell => cell.trim())
      if cells.any(cell => not cell.is_empty()) { log.add("{reader.line} {cells};") }
    }
  } catch e {
    log.add("{e.line}: {e.kind.message()}")
  }

  log
}

const pieces: List<Text> = [",", "\n", "\r\n", " ", "é", "\u{feff}", "\r", "\"", "a,b\n", ""]

test "every short text is read as the library reads it" {
  text = List.filled_by(4, _ => pieces[each(0..pieces.size)]).join("")
  expect rows_of(text) == plain_rows_of(text)
}

test "longer ones are too" (picks: List<u8>) {
  text = "x,y\n" + picks.map(pick => pieces[if pick % 2 == 0 { 8 } else { pick / 2 % 6 }]).join("")
  expect rows_of(text) == plain_rows_of(text)
}
