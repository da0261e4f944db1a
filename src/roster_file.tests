import random
import ./layout_file
import ./samples { layout_text, status_lines }

fn rows_of(text: Str, layout_source: Str = layout_text) -> List<Text> {
  parse(text, layout_file.parse(layout_source), :new_roster).admitted.tenants
    .map((_, tenant) => tenant.row.utf8_lossy())
}

fn complaints(text: Str, layout_source: Str = layout_text) -> List<Text> {
  _ = rows_of(text, layout_source) catch Mistakes(mistakes) {
    return mistakes.all.map(each => if each.line is some(line) {
      "{line}: {each.message}"
    } else {
      each.message
    })
  }

  []
}

test "columns are found by name, and those that the layout doesn't use are ignored" {
  expect rows_of("Name,phone, CODE ,tenant\nAnn,☎ 555,12,7\n,,9876,100\n")
    == [" 007 0012 Ann...", " 100 9876 ......"]
}

test "columns that aren't used may share a name" {
  expect rows_of("tenant,phone,code,Phone,name,,\n7,555,12,556,Ann,,\n") == [" 007 0012 Ann..."]
}

test "reads what a spreadsheet saves" {
  expect rows_of("\u{feff}tenant,code,name\r\n 7 , 12,\"Li, Bo\"\r\n,,\r\n\r\n")
    == [" 007 0012 Li, Bo"]
}

test "rows of blank cells are skipped, even if they're shorter or longer than the header" {
  blank = each("   ", ",", ",,,,")
  expect rows_of("{blank}\ntenant,code,name\n{blank}\n7,12,Ann\n{blank}\n") == [" 007 0012 Ann..."]
}

test "a roster may have no tenants, but it has to have its header" {
  expect rows_of("tenant,code,name\n") == []
  expect complaints("") == ["there's no column named tenant"]
  expect complaints("tenant,code\n1,2\n") == ["there's no column named name"]
}

test "a code or a tenant can't appear twice, even if only the padding makes them equal" {
  expect complaints("tenant,code,name\n1,12,a\n2,34,b\n3,{each("12", "012")},c\n")
    == ["4: the code is the same as on line 2"]
  expect complaints("tenant,code,name\n1,12,a\n{each("1", "001")},{each("12", "34")},a\n")
    == ["3: the tenant is the same as on line 2"]
}

test "every bad row is reported" {
  expect complaints(
    "tenant,code,name\n1,12345,a\n2,,b\n,3,c\n4,4,Zoë\n5,5,ok\n6,6,\"a\nb\"\n7,7,Bernard\n"
  )
    == [
      "2: the code has 5 characters, but its field has room for 4",
      "3: the code is blank",
      "4: the tenant is blank",
      "5: the name has a character that isn't printable ASCII",
      "7: {several_lines}",
      "9: the name has 7 characters, but its field has room for 6",
    ]
}

test "a row of the wrong length doesn't hide the other bad rows" {
  expect complaints("tenant,code,name\n1,1,x\n{each("2,2", "2,2,x,")}\n3,1,x\n4,12345,x\n") == [
    "3: a row has a different number of cells than the header",
    "4: the code is the same as on line 2",
    "5: the code has 5 characters, but its field has room for 4",
  ]
}

test "a stray quote doesn't hide the other bad rows" {
  expect complaints("tenant,code,name\n1,1,x\n2,1,x\n3,3,\"Al\n4,12345,x\n5,5,\"B, o\"\n6,5,x\n")
    == [
      "3: the code is the same as on line 2",
      "4: there's text after a cell's closing quote",
      "5: the code has 5 characters, but its field has room for 4",
      "7: the code is the same as on line 6",
    ]
}

test "a duplicate is reported even if its first row is bad in another way" {
  expect complaints("tenant,code,name\n1,12,Bernard\n2,012,b\n01,34,c\n") == [
    "2: the name has 7 characters, but its field has room for 6",
    "3: the code is the same as on line 2",
    "4: the tenant is the same as on line 2",
  ]

  expect complaints("tenant,code,name\n1,12,a\n2,12,b\n2,34,c\n5,34,d\n") == [
    "3: the code is the same as on line 2",
    "4: the tenant is the same as on line 3",
    "5: the code is the same as on line 4",
  ]
}

test "a blank code isn't a duplicate of one that's all padding" {
  expect complaints("tenant,code,name\n1,,a\n2,0,b\n") == ["2: the code is blank"]
}

test "broken CSV is refused" {
  expect complaints("tenant,code,name\n1,2,\"Ann\n") == ["2: a quote isn't closed"]
  expect complaints("tenant,code,name\n1,2\n")
    == ["2: a row has a different number of cells than the header"]
  expect complaints("tenant,\"code,name\n1,2,Ann\n") == ["1: a quote isn't closed"]
  expect complaints("tenant,code,name,Code\n") == ["1: two columns have the same name"]
}

test "no cell may have a line break, even in an unused column or where it would be trimmed" {
  note =
    each("a\nb", "\nb\n", "1 High St, Flat 2\r\nLeeds, UK", "Call first\nMon, Tue, Wed, Thu, Fri")
  expect complaints("\"{note}\",tenant,code,name\n,7,12,Ann\n") == ["1: {several_lines}"]
  expect complaints("tenant,\"Home, work\",code,name\n7,\"{note}\",12,Ann\n")
    == ["2: {several_lines}"]
  expect complaints("tenant,code,name,note\n7,12,Ann,\"{note}\"\n") == ["2: {several_lines}"]
  expect complaints("tenant,code,name\n7,12,\"{note}\"\n") == ["2: {several_lines}"]
}

test "a row of several lines is reported as that, whatever else is wrong with it" {
  row = each("2,\"2\n\"\n", "2,2,b,\"\n\"\n", "2,\"\n\",b\n", "1,1,\"\n\"\n", "2,2,\"Bo\n\"")
  expect complaints("tenant,code,name\n1,1,Ann\n{row}") == ["3: {several_lines}"]
}

test "a row of blank cells may have line breaks, and a CR alone isn't one" {
  expect rows_of("\"\n\",\ntenant,code,name,note\n,\" \r\n\"\n7,12,Ann,\"a\rb\"\n")
    == [" 007 0012 Ann..."]
}

test "a value may be the same as a heading" {
  expect rows_of(
    "tenant,code,name,role,opens by,\n7,name,Tenant,tenant,code,\n",
    "keys aemn\n{layout_text}",
  ) == [" 007 name Tenant"]
}

test "a stray quote in the header can't take in every row" {
  expect complaints("tenant,code,name,note,\"phone\n1,1,a,,\n2,2,b,\",\n") == ["1: {several_lines}"]
}

// Each line is typed as a whole row, with the columns in any order and quotes in up to three cells.
test "stray quotes never lose a row unnoticed" (seed: u64) {
  var rng = random.new(seed)
  var lines: List<List<Text>> = [["tenant", "code", "name", "note", "phone"]]
  for number in 1..=4 { lines.push(["{number}", "{number}", "", "", ""]) }
  var order = [0, 1, 2, 3, 4]
  rng.shuffle(edit order)
  for _ in 0..rng.below(4) {
    edit cell = lines[rng.below(lines.size)][rng.below(5)]
    cell = if rng.below(2) == 0 { "\"{cell}" } else { "{cell}\"" }
  }

  ending = ["\n", "\r\n", "\n\n", "\n,,\n"][rng.below(4)]
  text = lines.map(line => order.map(at => line[at]).join(",")).join(ending)
  rows = rows_of(text) catch _ { return }
  expect rows.size == 4
}

// The quotes and extra commas are all in unused columns, where no other check can notice them.
test "whatever is typed in its notes, each line of a roster is a row" (seed: u64) {
  var rng = random.new(seed)
  notes = ["x", "x", "", "\"", "\"", `"a, b`, `a, b"`, `3"`, `"a, b"`, `"3"""`]
  for _ in 0..50 {
    var text = ""
    for start in ["tenant,code,name", "1,1,a", "2,2,b"] {
      cells = List.filled_by(2, _ => copy notes[rng.below(notes.size)])
      text.add("{start},{cells.join(",")}{["\n", "\r\n"][rng.below(2)]}")
    }

    rows = rows_of(text) catch _ { continue }
    expect rows == [" 001 0001 a.....", " 002 0002 b....."]
  }
}

// Every field has room for any heading, so that none is refused just for its width.
test "two rosters in one file are refused where the second starts" (seed: u64) {
  var rng = random.new(seed), text = ""
  roomy =
    layout_text.replace("length 16", "length 40").replace("2-4", "21-30").replace("6-9", "31-40")
  for number in 1..=2 {
    var header: List<Text> = ["tenant", "code", "name", "note"]
    rng.shuffle(edit header)
    headings =
      header.map(name => [name, name.upper_ascii(), " {name} ", "\"{name}\""][rng.below(4)])
    text.add("{headings.join(",")}\n{number},{number},{number},{number}\n")
  }

  expect parse(text, layout_file.parse(roomy), :new_roster) fails Mistakes {
    all: [Mistake { line: 3, message: "this row is a second header" }],
  }
}

test "a last row needs its line break if the last column is used, even if that's quoted or blank" {
  cell = each("Bo", "Bo ", `"Bo"`, "", `""`)
  expect complaints("tenant,code, Name\n1,1,Ann\n2,2,{cell}") == ["3: {cut_short}"]
}

test "an unused last column, a header and a blank row need no line break" {
  expect rows_of("tenant,code,name,{each("note", "action", "")}\n7,12,Ann,") == [" 007 0012 Ann..."]
  expect rows_of("tenant,code,name") == []
  expect rows_of("tenant,code,name\n7,12,Ann\n{each(",,", " ", `""`, "\"\n\"")}")
    == [" 007 0012 Ann..."]
}

test "a missing line break is reported with the other bad rows, and hides no other mistake" {
  expect complaints("tenant,code,name\n1,1,\"Al\n2,2,Bo")
    == ["2: a quote isn't closed", "3: {cut_short}"]
  text =
    "tenant,code,name\n1,1,a\n{each("1,2,b", "2,1,b", "2,,b", "2,2", "2,2,Bernard", "2,2,\"b")}"
  expect complaints(text).size == 1 and complaints(text) == complaints("{text}\n")
}

test "wherever a roster is cut, each tenant who's read from it is whole" (seed: u64) {
  var rng = random.new(seed), order = [0, 1, 2, 3], text = ""
  rng.shuffle(edit order)
  lines: List<List<Text>> = [
    ["tenant", "code", "name", "note"],
    ["123", "4815", "Ann", "paid"],
    ["456", "2342", "Bo Li", "late"],
  ]
  for line in lines {
    cells = order.map(at => [line[at], " {line[at]} ", "\"{line[at]}\""][rng.below(3)])
    text.add(cells.join(",") + ["\n", "\r\n", "\n,,\n"][rng.below(3)])
  }

  whole = rows_of(text)
  for size in 0..text.size {
    rows = rows_of(text[..size]) catch _ { continue }
    expect rows == whole[..rows.size]
  }
}

test "a code that can't be typed is reported with the other bad rows, and hides no other mistake" {
  expect complaints(
    "tenant,code,name\n1,#N/A,a\n2,#N/A,b\n1,x,c\n4,4.8E+5,d\n5,é,e\n6,1 2,f\n7,-7,g"
  )
    == [
      "2: {off_keypad}",
      "3: the code is the same as on line 2",
      "4: the tenant is the same as on line 2",
      "5: the code has 6 characters, but its field has room for 4",
      "6: the code has a character that isn't printable ASCII",
      "7: {off_keypad}",
      "8: {off_keypad}, and {cut_short}",
    ]
}

const by_name = "{layout_text}\nunits name"
const all_alike = "{layout_text}\nunits"

test "rows with one padded id are one tenant, in their first row's place" {
  expect rows_of("tenant,code,name\n2,22,B7\n1,11,A1\n002,022,A3\n3,33,C1\n02,22,B9\n", by_name)
    == [" 002 0022 A3....", " 001 0011 A1....", " 003 0033 C1...."]
  expect rows_of("tenant,code,name,unit\n1,11,Ann,A1\n01,011,Ann.,B2\n", all_alike)
    == [" 001 0011 Ann..."]
}

test "the lowest unit is found once they're padded, in ASCII order" {
  (one, other, layout_source, lowest) = each(
    ("A7", "A10", by_name, "A10..."),
    ("A7", "A10", by_name.replace("left  .", "right ."), "....A7"),
    ("A1", "A1-b", by_name, "A1-b.."),
    ("a1", "B1", by_name, "B1...."),
    ("A1", "", by_name, "......"),
    ("A1", "A1", by_name, "A1...."),
  )
  (first, second) = each((one, other), (other, one))
  expect rows_of("tenant,code,name\n1,11,{first}\n1,11,{second}\n", layout_source)
    == [" 001 0011 {lowest}"]
}

test "sorting a roster changes no entry" (seed: u64) {
  var rng = random.new(seed)
  var lines = List.filled_by(rng.below(12), _ => {
    id = rng.below(4)
    "{id},1{id},{["", "A", "a"][rng.below(3)]}{rng.below(12)}\n"
  })

  entries = rows_of("tenant,code,name\n{lines.join("")}", by_name)
  rng.shuffle(edit lines)
  expect rows_of("tenant,code,name\n{lines.join("")}", by_name).sorted() == entries.sorted()
}

test "each row that differs from its tenant's first is bad" {
  expect complaints("tenant,code,name\n1,11,B\n2,22,C\n1,11,A\n1,12,A\n1,12,A\n1,22,B\n", by_name)
    == [
      "5: the code differs from the tenant's first row, on line 2",
      "6: the code differs from the tenant's first row, on line 2",
      "7: the code differs from the tenant's first row, on line 2",
    ]
  expect complaints("tenant,code,name\n\n1,11,Ann\n1,11,ann\n1,12,Bo\n1,11,Ann\n", all_alike) == [
    "4: the name differs from the tenant's first row, on line 3",
    "5: the code differs from the tenant's first row, on line 3",
  ]
}

test "a row is compared with its tenant's first even if that's bad" {
  text = "tenant,code,name\n1,11,Bernard\n1,11,Bo\n1,12,Bo\n"
  too_wide = "2: the name has 7 characters, but its field has room for 6"
  code_differs = "4: the code differs from the tenant's first row, on line 2"
  expect complaints(text, by_name) == [too_wide, code_differs]
  expect complaints(text, all_alike)
    == [too_wide, "3: the name differs from the tenant's first row, on line 2", code_differs]
}

test "a code belongs to the first tenant who has it, however many rows each has" {
  expect complaints("tenant,code,name\n1,11,A\n2,011,B\n1,11,C\n2,11,D\n", by_name)
    == ["3: the code is the same as on line 2", "5: the code is the same as on line 2"]
}

test "a tenant's later rows are checked like their first" {
  expect complaints("tenant,code,name\n1,11,A\n1,11,Bernard\n1,11,B", by_name)
    == ["3: the name has 7 characters, but its field has room for 6", "4: {cut_short}"]
  expect complaints("tenant,code,name\n1,11,A\n1,11,B", by_name) == ["3: {cut_short}"]
}

const by_status = "{by_name}\n{status_lines}"

test "a layout with statuses needs one column of them" {
  expect complaints("tenant,code,name, ACCOUNT status \n", by_status) == []
  expect complaints("tenant,code,name,status\n", by_status)
    == ["there's no column named account status"]
  expect complaints("account status,tenant,code,name,Account Status\n", by_status)
    == ["1: two columns have the same name"]
}

test "a status has to be in one of the lists, once it's trimmed and whatever its case" {
  head = "tenant,code,name,account status\n1,11,A,overdue\n"
  row = each("1,11,B", "2,22,B")
  for known in ["current", " CURRENT\t", "\"In Lien \"", "Overdue"] {
    expect complaints("{head}{row},{known}\n", by_status) == []
  }

  expect complaints("{head}{row},\"In Lien\n\"\n", by_status) == ["3: {several_lines}"]
  for unknown in ["", " ", "auction", "in  lien", "lien", "curren", "current.", "İn lien"] {
    expect complaints("{head}{row},{unknown}\n", by_status) == ["3: the row has an unknown status"]
  }
}

test "a last row needs its line break if the status is last" {
  head = "tenant,code,name,account status"
  expect complaints("{head}\n1,11,A,current", by_status) == ["2: {cut_short}"]
  expect complaints("{head}\n1,11,A,cur", by_status) == ["2: {unknown_status}, and {cut_short}"]
  expect complaints("{head},note\n1,11,A,current,", by_status) == []
  expect complaints("{head}\n1,11,A,cur") == []
}

test "a denied row is checked like any other, and an unknown status hides no other mistake" {
  text = """
    account status,tenant,code,name
    overdue,1,11,A
    current,2,11,B
    overdue,3,#3,C
    overdue,4,44,Bernard
    auction,1,12,D
    auction,5,#5,E

    """
  expect complaints(text, by_status) == [
    "3: the code is the same as on line 2",
    "4: {off_keypad}",
    "5: the name has 7 characters, but its field has room for 6",
    "6: the code differs from the tenant's first row, on line 2",
    "7: {unknown_status}, and {off_keypad}",
  ]
}

test "a tenant is suspended if any of their rows is denied" {
  choices = ["current", "overdue", "IN LIEN"]
  statuses = [each(choices), each(choices), each(choices)]
  text = """
    tenant,code,name,account status
    2,22,B,{statuses[0]}
    1,11,A,current
    02,22,A,{statuses[1]}
    3,33,C,current
    002,22,C,{statuses[2]}

    """
  others: List<Text> = [" 001 0011 A.....", " 003 0033 C....."]
  expect rows_of(text, by_status)
    == if statuses.all(status => status == "current") {
      [" 002 0022 A....."] + others
    } else {
      others
    }
}

test "an id can't start with # once it's trimmed, though it may have one or be padded with them" {
  expect complaints("tenant,code,name\n{each("#", "#7", " #7", "\"\t#7\"")},12,Ann\n")
    == ["2: {broken_id}"]
  expect rows_of(
    "tenant,code,name\n7#,12,#1\n",
    layout_text.replace("2-4   right 0", "2-4 right #"),
  ) == [" #7# 0012 #1...."]
}

test "an id that starts with # is bad even if it's suspended, and hides no other mistake" {
  text = """
    account status,tenant,code,name
    overdue,#1,11,A
    current,#2,11,B
    current,#3,33,Bernard
    auction,#4,#4,D
    """
  expect complaints(text, by_status) == [
    "2: {broken_id}",
    "3: the code is the same as on line 2",
    "4: the name has 7 characters, but its field has room for 6",
    "5: {unknown_status}, and {broken_id}, and {off_keypad}, and {cut_short}",
  ]
}

const too_short = "the code is too short (it needs at least 3 characters)"

test "a code's length is judged in each row, after trimming and before padding" {
  text = "tenant,code,name\n1,012,A\n1, 12 ,B\n2,345,C\n3,6789,D\n4,0,E\n"
  expect complaints(text, "{by_name}\nshortest 3") == ["3: {too_short}", "6: {too_short}"]
  expect complaints(text, by_name) == []
}

test "a short code is bad even if it's suspended, and hides no other mistake" {
  text = """
    account status,tenant,code,name
    overdue,1,11,A
    current,2,11,B
    current,3,,C
    auction,#4,#4,D
    """
  expect complaints(text, "{by_status}\nshortest 3") == [
    "2: {too_short}",
    "3: the code is the same as on line 2",
    "4: the code is blank",
    "5: {unknown_status}, and {broken_id}, and {off_keypad}, and {too_short}, and {cut_short}",
  ]
}
