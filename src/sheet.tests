fn listed(text: Str) -> List<Text> { read(text).map(row => "{row.line}: {row.cells.join("|")}") }

test "a row has the line that it starts on, and any number of cells" {
  expect listed("a,b\n\n\"c\nd\",e,f\r\ng") == ["1: a|b", "3: c\nd|e|f", "5: g"]
}

test "a row of blank cells is skipped, however many it has" {
  blank = each("", "  ", "\t", ",", " , ", ",,,,,", `"",""`, "\u{a0},")
  expect listed("{blank}\na,b\n{blank}\n,c\n{blank}") == ["2: a|b", "4: |c"]
}
