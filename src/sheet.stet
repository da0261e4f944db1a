// Splits CSV into rows, without knowing what their cells mean.
import csv

// `line` is where the row starts, since a quoted cell can have line breaks.
pub data Row { line: Size, cells: List<Text> }

// Leaves out rows of blank cells, since a spreadsheet saves an empty row as a line of commas. The
// others may differ in length.
pub fn read(text: Str) -> List<Row> {
  var reader = csv.reader(text, ','), rows = List<Row>()
  while reader.next() {
    if reader.row.all(cell => cell.is_blank()) { continue }
    rows.push(Row { line: reader.line, cells: reader.row })
  }

  rows
}
