// Lays out a table just as `unicode.format_table` does, but from its columns. It's much faster for
// thousands of rows, as it keeps no text for each cell, and measures a repeated one only once.
import unicode { Align }

const printable = ascii_set_where(byte => byte is ' '..='~')
const gap = 2

// The heading and the cells are all stretches of `text`.
pub type Column { align: Align, text: Text, heading: Cell, cells: List<Cell> }

// `width` is what it takes up on a terminal.
data Cell { start: u32, end: u32, width: u32 }

// It has a row for each item.
pub inline fn Column.new<T>(
  heading: Str,
  align: Align,
  items: [T],
  cell_for: fn(T) -> Text,
) -> Column {
  var text = ""
  top = add_cell(edit text, heading)
  cells = items.map(item => add_cell(edit text, cell_for(item)))
  Column { align, text, heading: top, cells }
}

// Returns a column that has one of this one's rows for each item.
pub inline fn Column.select<T>(self, items: [T], row_for: fn(T) -> Int) -> Column {
  Column {
    align: @align,
    text: @text,
    heading: @heading,
    cells: items.map(item => @cells[row_for(item)]),
  }
}

inline fn add_cell(edit text: Text, cell: Str) -> Cell {
  start = u32(text.size)
  if cell.bytes.skip(0, printable) == cell.size {
    text.add(cell)
    return Cell { start, end: u32(text.size), width: u32(cell.size) }
  }

  // The library makes any other cell safe to print.
  text.add(unicode.format_table([[cell]], []).trim_suffix("\n"))
  Cell { start, end: u32(text.size), width: u32(unicode.display_width(text[start..])) }
}

fn Column.width(self) -> Int {
  var width = @heading.width
  for cell in @cells { width = max(width, cell.width) }
  width
}

pub fn format(title: Str, columns: [Column]) -> Text {
  require columns.size > 0, columns.all(column => column.cells.size == columns[0].cells.size)

  (rows, widths) = (columns[0].cells.size, columns.map(column => column.width()))
  var text = "{title}\n"
  text.reserve((rows + 1) * widths.sum(width => width + gap))

  add_line(edit text, columns, widths, column => column.heading)
  for row in 0..rows {
    add_line(edit text, columns, widths, column => column.cells[row])
  }

  text
}

inline fn add_line(edit text: Text, columns: [Column], widths: [Int], cell_of: fn(Column) -> Cell) {
  // Spaces are only written when something follows them.
  var spaces = 0
  for at, column in columns {
    cell = cell_of(column)
    padding = widths[at] - cell.width
    if column.align == :right { spaces += padding }
    if cell.start < cell.end {
      for _ in 0..replace(edit spaces, 0) { text.push(' ') }
      text.add(column.text[cell.start..cell.end])
    }

    spaces += gap + if column.align == :left { padding } else { 0 }
  }

  text.push('\n')
}
