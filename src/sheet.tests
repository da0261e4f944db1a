fn listed(text: Str) -> List<Text> {
  read(text).map(row => "{row.line}: {row.cells.join("|")}{row.flaw?.name else ""}")
}

test "a row has the line that it starts on, and any number of cells" {
  expect listed("a,b\n\n\"c\nd\",e,f\r\ng") == ["1: a|b", "3: c\nd|e|f", "5: g"]
}

test "a row of blank cells is skipped, however many it has" {
  blank = each("", "  ", "\t", ",", " , ", ",,,,,", `"",""`, "\u{a0},")
  expect listed("{blank}\na,b\n{blank}\n,c\n{blank}") == ["2: a|b", "4: |c"]
}

test "a broken row costs only its first line" {
  expect listed("a\n\nb\"\nc\n\n\"d\ne\n\"f\"\ng\rh\n\"i\nj") == [
    "1: a",
    "3: bare_quote",
    "4: c",
    "6: text_after_quote",
    "7: e",
    "8: f",
    "9: bare_cr",
    "10: unclosed_quote",
    "11: j",
  ]
}

type Piece = letter | comma | quote | space | cr | lf

table Piece.text(self) -> Str {
  :letter => "a"
  :comma  => ","
  :quote  => "\""
  :space  => " "
  :cr     => "\r"
  :lf     => "\n"
}

test "whatever the text, rows come in order and point at their own lines" (pieces: List<Piece>) {
  text = pieces.map(piece => piece.text()).join("")
  lines = text.split('\n').list()
  var previous = 0
  for row in read(text) {
    expect previous < row.line <= lines.size
    previous = row.line
    line = lines[row.line - 1].trim_suffix("\r")
    if not line.has('"') and row.flaw is none { expect row.cells.join(",") == line }
  }
}
