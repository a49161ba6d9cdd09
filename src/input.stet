// What the two input files have in common: both are CSV, and a mistake is reported by its line.
import csv

pub data Mistake { line: Int, message: Text }

// Calls `check_header` with the column names, and then `read_row` with each row's cells and its
// line number. Spaces around a cell are dropped, and so are rows in which every cell is empty.
pub fn each_row(
  text: Str,
  check_header: fn([Text]) fails Mistake,
  read_row: fn([Text], Int) fails Mistake,
) {
  var reader = csv.named_reader(text, ',') catch e { fail not_csv(e) }
  check_header(trimmed(reader.names))
  while reader.next() catch e { fail not_csv(e) } {
    cells = trimmed(reader.row)
    if cells.any(cell => not cell.is_empty()) { read_row(cells, reader.line) }
  }
}

fn trimmed(cells: [Text]) -> List<Text> { cells.map(cell => "{cell.trim()}") }

fn not_csv(error: csv.ParseError) -> Mistake {
  Mistake { line: error.line, message: "{error.kind.message()}" }
}
