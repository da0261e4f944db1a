// Splits CSV into rows, without knowing what their cells mean.
import csv

// `line` is where the row starts, since a quoted cell can have line breaks. A row that isn't valid
// CSV has a `flaw`, and no cells.
pub data Row { line: Size, cells: List<Text>, flaw: csv.ErrorKind? = none }

// Adds the rows of `text`, up to and including the first that has a flaw. Returns that one's line
// within `text`.
fn read_to_flaw(text: Str, lines_before: Size, edit rows: List<Row>) -> Size? {
  var reader = csv.reader(text, ',')
  loop {
    has_row = reader.next() catch error {
      rows.push(Row { line: lines_before + reader.line, cells: [], flaw: error.kind })
      return reader.line
    }

    if not has_row { return none }
    if reader.row.all(cell => cell.is_blank()) { continue }
    rows.push(Row { line: lines_before + reader.line, cells: reader.row })
  }
}

fn without_lines(text: Str, count: Size) -> Str {
  var rest = text
  for _ in 0..count { rest = rest.cut('\n').1 else "" }
  rest
}

// Leaves out rows of blank cells, since a spreadsheet saves an empty row as a line of commas. The
// others may differ in length.
pub fn read(text: Str) -> List<Row> {
  var rows = List<Row>(), rest = text, lines_before: Size = 0

  // There's no telling where a broken row was meant to end, so take it to be one line. Then a stray
  // quote can't hide the mistakes in the rows after it.
  while read_to_flaw(rest, lines_before, edit rows) is some(line) {
    rest = without_lines(rest, line)
    lines_before += line
  }

  rows
}
