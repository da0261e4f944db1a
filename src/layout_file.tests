import ./samples { layout_text }

// Returns the complaint about the sample layout once it has this edit.
fn complaint(before: Str, after: Str) -> Text {
  _ = parse(layout_text.replace(before, after)) catch mistake {
    return if mistake.line is some(line) { "{line}: {mistake.message}" } else { mistake.message }
  }

  "accepted"
}

test "reads every setting" {
  parsed = parse(layout_text)
  expect parsed.length == 16 and parsed.line_ending == :lf
  expect parsed.markers == Markers { add: ['A'], change: ['C'], remove: ['D'] }
  expect parsed.action_field
    == Field { name: "action", start: 0, end: 1, alignment: :left, pad: ' ' }
  expect parsed.fields == [
    Field { name: "tenant", start: 1, end: 4, alignment: :right, pad: '0' },
    Field { name: "code", start: 5, end: 9, alignment: :right, pad: '0' },
    Field { name: "name", start: 10, end: 16, alignment: :left, pad: '.' },
  ]
}

test "reads a file that was saved on Windows" {
  expect parse("\u{feff}" + layout_text.replace("\n", "\r\n")).fields == parse(layout_text).fields
}

test "a marker may be a space, and # only starts a comment at the start of a line" {
  expect parse(layout_text.replace("change C", "change space")).markers.change == " ".bytes
  expect parse(layout_text.replace("left  .", "left #")).fields[2].pad == '#'
}

test "the keys are the digits, unless a line lists them" {
  expect parse(layout_text).keys == "0123456789".bytes
  keys = each("0123456789ABCD", "#*1a", "space")
  expect parse("keys {keys}\n{layout_text}").keys == keys.bytes
}

test "the keys are one word of printable ASCII, on one line" {
  comment = "# A small controller."
  expect complaint(comment, each("keys", "keys 123 ABC"))
    == "1: expected a line such as: keys 0123456789ABCD"
  expect complaint(comment, "keys 12{each("é", "\u{1}", "\u{7f}")}")
    == "1: the keys have to be printable ASCII"
  expect complaint(comment, "keys 123\nkeys 123") == "2: the keys are given twice"
}

test "the shortest code has one character, unless a line before or after its field gives more" {
  expect parse(layout_text).shortest == 1
  size = each(1..=4)
  expect parse("shortest {size}\n{layout_text}").shortest == size
  expect parse("{layout_text}\nshortest 0{size}").shortest == size
}

test "the shortest code is given once, as a number from 1 to its field's width" {
  comment = "# A small controller."
  for number in ["0", "5", "4294967296"] {
    expect complaint(comment, "shortest {number}")
      == "shortest has to be from 1 to the code field's width, 4"
  }

  for word in ["four", "-1", "+2", "2.0", "99999999999999999999"] {
    expect complaint(comment, "shortest {word}")
      == "1: expected a number from 1 to the code field's width, but found \"{word}\""
  }

  expect complaint(comment, each("shortest", "shortest 2 3"))
    == "1: expected a line such as: shortest 4"
  expect complaint(comment, "shortest 1\nshortest 1") == "2: the shortest code is given twice"
}

test "a tenant has one row, unless a line gives the units" {
  expect parse(layout_text).units == :one_row
  expect parse("units\n{layout_text}").units == :all_alike
  expect parse("units {each("name", " Name ")}\n{layout_text}").units == :differing_in("name")
}

test "the units are given once, and can differ only in a field that isn't required" {
  comment = "# A small controller."
  name = each("action", "tenant", "code")
  expect complaint(comment, "units {name.upper_ascii()}")
    == "units can't name the {name}, since a tenant has only one"
  expect complaint(comment, "units phone") == "units names phone, which isn't a field"
  expect complaint(comment, "units name name") == "1: expected a line such as: units unit"
  expect complaint(comment, "{each("units", "units name")}\n{each("units", "units name")}")
    == "2: the units are given twice"
}

test "a status and its column's name are the rest of the line, trimmed" {
  expect parse(layout_text).statuses is none
  lines = "deny\t In  Lien #2 \r\n  status Account Status\nallow allow\nallow ALLOW\ndeny space"
  statuses = parse("{lines}\n{layout_text}").statuses else panic("the layout has statuses")
  expect statuses.column == "account status"
  expect statuses.verdicts.map((status, verdict) => "{verdict.name} {status.utf8_lossy()}")
    == ["deny in  lien #2", "allow allow", "deny space"]
}

test "a status and its column's name are printable ASCII, and not blank" {
  (comment, word) = ("# A small controller.", each("status", "allow", "deny"))
  expect complaint(comment, "{word}{each("", " \t")}") == "1: expected a value after {word}"
  expect complaint(comment, "{word} {each("é", "in\tlien", "\u{7f}", "\u{a0}")}")
    == "1: the value after {word} has to be printable ASCII"
}

test "statuses need one column that isn't a field, and some of each verdict" {
  field = each("action", "tenant", "code", "name")
  for (lines, message) in [
    ("status s", `there's no "allow" line`),
    ("status s\ndeny b", `there's no "allow" line`),
    ("status s\nallow a", `there's no "deny" line`),
    ("allow a", `there's no "status" line`),
    ("deny b", `there's no "status" line`),
    ("allow a\ndeny b", `there's no "status" line`),
    ("status s\nallow a\ndeny b\nstatus s", "4: the status column is given twice"),
    ("status s\nallow a\ndeny b\ndeny A", `4: "a" is both allowed and denied`),
    ("status s\nallow a\ndeny B\nallow b", `4: "b" is both allowed and denied`),
  ] {
    expect complaint("# A small controller.", lines) == message
  }

  expect complaint("# A small controller.", "status {field.upper_ascii()}\nallow a\ndeny b")
    == "the status column, {field}, is also a field"
}

test "a bad line is refused with its number" {
  expect complaint("length 16", "lenght 16")
    == "2: expected a line that starts with length, ending, marker, field or keys, or with shortest, units, status, allow or deny"
  expect complaint("length 16", "length") == "2: expected a line such as: length 40"
  expect complaint("ending lf", "ending lf # Unix") == "3: expected a line such as: ending crlf"
  expect complaint("ending lf", "ending dos")
    == `3: expected crlf, lf, cr or nothing, but found "dos"`
  expect complaint("add    A", "add") == "4: expected a line such as: marker add A"
  expect complaint("remove D", "delete D")
    == `6: expected add, change or remove, but found "delete"`
  expect complaint("left  .", "left") == "11: expected a line such as: field code 8-13 right 0"
  expect complaint("left  .", "center .") == `11: expected left or right, but found "center"`
  expect complaint("left  .", each("left ..", "left é", "left \u{1}"))
    == "11: the padding has to be one printable ASCII character, or the word space"
}

test "columns count up from 1" {
  number = each("0", "", "x", "+2", "4294967296", "99999999999999999999")
  expect complaint("2-4", "{number}-4")
    == "9: expected a number from 1 to 4294967295, but found \"{number}\""
  expect complaint("2-4", "4-2") == "9: the columns 4-2 run backward"
}

test "a record has at most 10000 columns" {
  expect complaint("length 16", "length 10000") == "accepted"
  number = each("40000000", "10001", "4294967296", "99999999999999999999", "0")
  expect complaint("length 16", "length {number}")
    == "2: expected a number from 1 to 10000, but found \"{number}\""
}

test "each setting is given exactly once" {
  expect complaint("length 16", "") == `there's no "length" line`
  expect complaint("ending lf", "") == `there's no "ending" line`
  expect complaint("marker change C", "") == `there's no "marker change" line`
  expect complaint("ending lf", "length 16") == "3: the length is given twice"
  expect complaint("length 16", "ending lf") == "3: the ending is given twice"
  expect complaint("change C", "add C") == "5: the marker for add is given twice"
}

test "an unsound layout is refused" {
  expect complaint("field code", "field pin") == "there's no field named code"
  expect complaint("field name", "field Code") == "there are two fields named code"
  expect complaint("11-16", "11-17") == "field name goes past the record's last column, 16"
  expect complaint("2-4", "2-6") == "fields tenant and code overlap"
  expect complaint("add    A", "add AD")
    == "the marker for add has 2 characters, but its field has room for 1"
  expect complaint("change C", "change A") == "two of the markers are the same once they're padded"
}
