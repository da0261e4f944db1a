fn columns(start: Size, end: Size, alignment: Alignment = :left, pad: u8 = ' ') -> Field {
  Field { name: "sample", start, end, alignment, pad }
}

test "a value is padded on the side away from its alignment" {
  expect columns(2, 7).padded("ab") == "ab   ".bytes
  expect columns(2, 7, :right, '0').padded("12") == "00012".bytes
  expect columns(2, 7, :right, '*').padded("") == "*****".bytes
}

test "a value may fill its field, but not overflow it" {
  field = columns(0, 4, each(Alignment.all))
  expect field.padded("1234") == "1234".bytes
  expect field.padded("12345") fails :too_wide(5, 4)
}

test "a value that could shift columns or split a record is refused" {
  expect columns(0, 9).padded(each("José", "a\nb", "a\rb", "a\tb", "\u{7f}")) fails :unprintable
}

test "fields overlap only if they share a column" {
  expect not columns(0, 3).overlaps(columns(3, 5)) and not columns(3, 5).overlaps(columns(0, 3))
  expect columns(0, 4).overlaps(columns(3, 5)) and columns(2, 3).overlaps(columns(0, 9))
}

test "writing a cell leaves the other columns alone" {
  var record = copy "......".bytes
  columns(2, 4).write(edit record, "ab")
  expect record == "..ab..".bytes
}
