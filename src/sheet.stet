// Splits CSV into rows, without knowing what their cells mean.
import csv
import system

// `line` is where the row starts, since a quoted cell can have line breaks. A row that isn't valid
// CSV has a `flaw`, and no cells.
pub data Row { line: Size, cells: List<Text>, flaw: csv.ErrorKind? = none }

// In claims, a row is the bytes of its cells.
pub spec fn Row.bytes(self) -> List<List<u8>> { @cells.map(cell => cell.bytes) }

pub spec fn is_filled(row: [List<u8>]) -> Bool {
  not every cell in row {
    every char in utf8_chars(cell) { is_blank_char(char) }
  }
}

pub spec fn is_csv(text: [u8]) -> Bool {
  csv.is_table(csv.without_bom(text, true), ',', system.no_limit)
}

// The rows that RFC 4180 finds in the text, apart from those with only blank cells.
pub spec fn filled_rows(text: [u8]) -> List<List<List<u8>>> {
  csv.table_of(csv.without_bom(text, true), ',').filter(row => is_filled(row))
}

// Adds the rows of `text`, up to and including the first that has a flaw. Returns that one's line
// within `text`.
fn read_to_flaw(text: Str, lines_before: Size, edit rows: List<Row>) -> Size? {
  claim (old rows).is_prefix_of(rows)
  claim (result is none) == is_csv(text)
  claim if result is none {
    rows.map(row => row.bytes()) == (old rows).map(row => row.bytes()) + filled_rows(text)
      and every row in rows[(old rows).size..] { row.flaw is none }
  } else {
    rows.last() is some(last) and last.flaw is not none
  }

  var reader = csv.reader(text, ',')
  loop {
    invariant (old rows).is_prefix_of(rows)
    invariant every row in rows[(old rows).size..] { row.flaw is none }
    invariant reader.separator_byte() == ',' and not reader.is_exact() and not reader.has_failed()
    invariant reader.names.size == 0 and reader.max_cells == system.no_limit
    invariant csv.is_table(reader.remaining(), ',', system.no_limit) == is_csv(text)
    invariant rows.map(row => row.bytes())
        + csv.table_of(reader.remaining(), ',').filter(row => is_filled(row))
      == (old rows).map(row => row.bytes()) + filled_rows(text)

    has_row = reader.next() catch error {
      rows.push(Row { line: lines_before + reader.line, cells: [], flaw: error.kind })
      return reader.line
    }

    if not has_row { return none }
    if reader.row.all(cell => cell.is_blank()) { continue }
    rows.push(Row { line: lines_before + reader.line, cells: reader.row })
  }
}

fn without_lines(text: Str, count: Size) -> Str {
  var rest = text
  for _ in 0..count { rest = rest.cut('\n').1 else "" }
  rest
}

// Leaves out rows of blank cells, since a spreadsheet saves an empty row as a line of commas. The
// others may differ in length.
pub fn read(text: Str) -> List<Row> {
  claim is_csv(text) == every row in result { row.flaw is none }
  claim if is_csv(text) { result.map(row => row.bytes()) == filled_rows(text) }

  var rows = List<Row>(), rest = text, lines_before: Size = 0

  // There's no telling where a broken row was meant to end, so take it to be one line. Then a stray
  // quote can't hide the mistakes in the rows after it.
  while read_to_flaw(rest, lines_before, edit rows) is some(line) {
    invariant (rest == text and rows.is_empty())
      or (not is_csv(text) and any row in rows { row.flaw is not none })

    rest = without_lines(rest, line)
    lines_before += line
  }

  rows
}
