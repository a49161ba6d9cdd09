table Sample | text: Str {
  empty      | ""
  short      | "a"
  spaced     | " a longer one "
  accented   | "e\u{301}é"
  wide       | "濾波器"
  control    | "two\nlines\t\u{7f}"
  invisible  | "\u{200e}"
  emoji      | "👩\u{200d}💻"
}

test "lays out any columns as the library would" (
  headings: [Sample; 3],
  rows: List<[Sample; 3]>,
  alignments: [Align; 3],
) {
  is_selected = each(false, true)
  columns = List.filled_by(3, at => {
    if is_selected {
      Column(headings[at].text, alignments[at], Sample.all, sample => sample.text)
        .select(rows, row => Int(row[at]))
    } else {
      Column(headings[at].text, alignments[at], rows, row => row[at].text)
    }
  })

  cells = ([headings] + rows).map(row => row.map(sample => "{sample.text}"))
  expect format("TITLE", columns) == "TITLE\n{unicode.format_table(cells, alignments)}"
}
