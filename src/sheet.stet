// Splits CSV into rows, without knowing what their cells mean.
import csv
import system

// `line` is where the row starts, since a quoted cell can have line breaks. A row that isn't valid
// CSV has a `flaw`, and no cells. One that's valid `is_unended` if no line break follows it.
pub data Row {
  line: Size,
  cells: List<Text>,
  flaw: csv.ErrorKind? = none,
  is_unended: Bool = false,
}

// In claims, a row is the bytes of its cells.
pub spec fn Row.bytes(self) -> List<List<u8>> { @cells.map(cell => cell.bytes) }

pub spec fn is_filled(row: [List<u8>]) -> Bool {
  not every cell in row {
    every char in utf8_chars(cell) { is_blank_char(char) }
  }
}

pub spec fn is_csv(text: [u8]) -> Bool {
  csv.is_table(csv.without_bom(text, true), ',', system.no_limit)
}

// The rows that RFC 4180 finds in the text, apart from those with only blank cells.
pub spec fn filled_rows(text: [u8]) -> List<List<List<u8>>> {
  csv.table_of(csv.without_bom(text, true), ',').filter(row => is_filled(row))
}

// The text's last row isn't blank, and has no line break after it.
pub spec fn stops_in_row(text: [u8]) -> Bool {
  not text.ends_with("\n")
    and csv.table_of(csv.without_bom(text, true), ',').last() is some(row)
    and is_filled(row)
}

pub spec fn marks_unended(rows: [Row], text: [u8]) -> Bool {
  every at, row in rows {
    row.is_unended == (at == rows.size - 1 and stops_in_row(text))
  }
}

// Adds the rows of `text`, up to and including the first that has a flaw. Returns that one's line
// within `text`.
fn read_to_flaw(text: Str, lines_before: Size, edit rows: List<Row>) -> Size? {
  claim (old rows).is_prefix_of(rows)
  claim (result is none) == is_csv(text)
  claim if result is none {
    rows.map(row => row.bytes()) == (old rows).map(row => row.bytes()) + filled_rows(text)
      and every row in rows[(old rows).size..] { row.flaw is none }
      and marks_unended(rows[(old rows).size..], text)
  } else {
    rows.last() is some(last) and last.flaw is not none
  }

  var reader = csv.reader(text, ','), was_filled = false
  loop {
    invariant (old rows).is_prefix_of(rows)
    invariant every row in rows[(old rows).size..] { row.flaw is none and not row.is_unended }
    invariant reader.separator_byte() == ',' and not reader.is_exact() and not reader.has_failed()
    invariant reader.names.size == 0 and reader.max_cells == system.no_limit
    invariant csv.is_table(reader.remaining(), ',', system.no_limit) == is_csv(text)
    invariant rows.map(row => row.bytes())
        + csv.table_of(reader.remaining(), ',').filter(row => is_filled(row))
      == (old rows).map(row => row.bytes()) + filled_rows(text)
    invariant not was_filled or rows.size > (old rows).size
    invariant text.ends_with("\n")
      or stops_in_row(text)
        == if csv.table_of(reader.remaining(), ',').last() is some(last) {
          is_filled(last)
        } else {
          was_filled
        }

    has_row = reader.next() catch error {
      rows.push(Row { line: lines_before + reader.line, cells: [], flaw: error.kind })
      return reader.line
    }

    if not has_row { break }
    was_filled = not reader.row.all(cell => cell.is_blank())
    if was_filled {
      rows.push(Row { line: lines_before + reader.line, cells: reader.row })
    }
  }

  if was_filled and not text.ends_with("\n") { rows[rows.size - 1].is_unended = true }
  none
}

fn without_lines(text: Str, count: Size) -> Str {
  var rest = text
  for _ in 0..count { rest = rest.cut('\n').1 else "" }
  rest
}

// Leaves out rows of blank cells, since a spreadsheet saves an empty row as a line of commas. The
// others may differ in length.
pub fn read(text: Str) -> List<Row> {
  claim is_csv(text) == every row in result { row.flaw is none }
  claim if is_csv(text) { result.map(row => row.bytes()) == filled_rows(text) }
  claim if is_csv(text) { marks_unended(result, text) }

  var rows = List<Row>(), rest = text, lines_before: Size = 0

  // There's no telling where a broken row was meant to end, so take it to be one line. Then a stray
  // quote can't hide the mistakes in the rows after it.
  while read_to_flaw(rest, lines_before, edit rows) is some(line) {
    invariant (rest == text and rows.is_empty())
      or (not is_csv(text) and any row in rows { row.flaw is not none })

    rest = without_lines(rest, line)
    lines_before += line
  }

  rows
}
