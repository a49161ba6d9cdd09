// What the two input files have in common: both are CSV, and a mistake is reported by its line.
import csv

pub data Mistake { line: Int, message: Text }

// The column names, without the spaces around them.
pub data Header { names: List<Text>, line: Int }

pub fn read_header(text: Str) -> Header {
  reader = csv.named_reader(text, ',') catch e { fail not_csv(e) }
  Header { names: reader.names.map(name => "{name.trim()}"), line: reader.line }
}

pub fn Header.has(self, column: Str) -> Bool {
  @names.any(name => name.equals_no_case_ascii(column))
}

// `columns` has the names in lower case, with commas between them.
pub fn Header.check_is(self, columns: Str) {
  if @names.size != columns.split(',').count() or @names.join(",").lower_ascii() != columns {
    fail Mistake { line: @line, message: "expected the header {columns}" }
  }
}

// Calls `read_row` with the cells and the line number of each row after the header. Spaces around a
// cell are dropped, and so are rows in which every cell is empty.
pub fn each_row(text: Str, read_row: fn([Str], Int) fails Mistake) {
  var reader = csv.named_reader(text, ',') catch e { fail not_csv(e) }
  if is_simple(text) { return each_simple_row(text, reader.names.size, read_row) }

  while reader.next() catch e { fail not_csv(e) } {
    cells = reader.row.map(cell => cell.trim())
    if cells.any(cell => not cell.is_empty()) { read_row(cells, reader.line) }
  }
}

// Returns whether every comma ends a cell, and every line is a row.
simd fn is_simple(text: [u8]) -> Bool {
  var oddities = u8(Int(text.ends_with("\r") or text.has('"')))
  for at in 1..text.size {
    oddities |= if (text[at - 1] == '\r') & (text[at] != '\n') { 1 } else { 0 }
  }

  oddities == 0
}

// Reads the rows after the header, without copying their cells.
fn each_simple_row(text: Str, columns: Size, read_row: fn([Str], Int) fails Mistake) {
  var cells = List<Str>(), line = 0, is_past_header = false
  for ended in text.trim_prefix("\u{feff}").split('\n') {
    line += 1
    row = ended.trim_suffix("\r")
    if row.is_empty() or not replace(edit is_past_header, true) { continue }

    cells.clear()
    for cell in row.split(',') { cells.push(cell.trim()) }
    if cells.size != columns {
      fail not_csv(csv.ParseError { line, kind: :wrong_cell_count })
    }

    if cells.any(cell => not cell.is_empty()) { read_row(cells, line) }
  }
}

fn not_csv(error: csv.ParseError) -> Mistake {
  Mistake { line: error.line, message: "{error.kind.message()}" }
}
