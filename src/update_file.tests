import ./layout_file
import ./roster_file
import ./samples { layout_text, status_lines }

fn written(
  before: Str,
  after: Str,
  layout_source: Str = layout_text,
  header: Str = "tenant,code,name",
) -> Text {
  layout = layout_file.parse(layout_source)
  old_roster = roster_file.parse("{header}\n{before}\n", layout, :old_roster)
  new_roster = roster_file.parse("{header}\n{after}\n", layout, :new_roster)
  between(old_roster, new_roster, layout).bytes.utf8_lossy()
}

test "a remove carries the old values, and an add or a change the new ones" {
  expect written("1,11,Ann\n2,22,Bo", "2,11,Bob\n3,22,Cy") == """
    D001 0011 Ann...
    C002 0011 Bob...
    A003 0022 Cy....

    """
}

test "an old code that can't be typed can be replaced or removed" {
  expect written("1,#N/A,Ann\n2,4E+5,Bo", "1,11,Ann") == "D002 4E+5 Bo....\nC001 0011 Ann...\n"
}

test "a difference that padding hides needs no record" {
  expect written("1,11,Ann", "01,0011,Ann.") == ""
}

test "a circle is noticed even if the codes are spelled differently" {
  expect written("1,11,Ann\n2,22,Bo", "1,022,Ann\n2,0011,Bo") == """
    D001 0011 Ann...
    C002 0011 Bo....
    A001 0022 Ann...

    """
}

test "every record has the layout's ending" {
  (name, ending) = each(("crlf", "\r\n"), ("lf", "\n"), ("cr", "\r"), ("nothing", ""))
  expect written("", "1,11,Ann\n2,22,Bo", layout_text.replace("ending lf", "ending {name}"))
    == "A001 0011 Ann...{ending}A002 0022 Bo....{ending}"
}

test "the marker can be in any columns" {
  moved = layout_text
    .replace("length 16", "length 20")
    .replace("action 1     left  space", "action 17-19 right *")
  expect written("", "1,11,Ann", moved) == " 001 0011 Ann...**A \n"
}

fn written_by_status(before: Str, after: Str) -> Text {
  written(before, after, "{layout_text}\n{status_lines}", "tenant,code,name,account status")
}

test "the newly suspended are removed first, with their old values, in order among the leavers" {
  expect written_by_status(
    "6,66,Flo,overdue\n4,44,Di,current\n3,33,Cy,current\n2,22,Bo,current\n1,11,Ann,current",
    "1,44,Ann,current\n2,55,Bob,overdue\n4,11,Di,overdue",
  ) == """
    D004 0044 Di....
    D003 0033 Cy....
    D002 0022 Bo....
    C001 0044 Ann...

    """
}

test "a restored tenant is added with their new values, once their code is free" {
  expect written_by_status(
    "1,11,Ann,overdue\n2,22,Bo,current",
    "1,22,Anna,current\n2,11,Bo,current",
  ) == "C002 0011 Bo....\nA001 0022 Anna..\n"
}

test "a tenant who's suspended or absent in each roster gets no record" {
  expect written_by_status(each("", "1,11,Ann,overdue"), each("", "1,22,Anna,in lien")) == ""
}

type Input = old_roster | new_roster | layout

// Changes one byte of an input, or cuts it off there.
test "damaged input is refused, or gives whole records" (
  input: Input,
  position: u16,
  new_byte: u8?,
) {
  var texts: List<Text> = [
    "tenant,code,name\n1,11,Ann\n2,22,\"B, o\"\n",
    "name,code,tenant\r\nAnn,22,1\r\nBo,11,2\r\n",
    layout_text,
  ]
  var bytes = copy texts[Int(input)].bytes
  at = Int(position) % bytes.size
  if new_byte is some(byte) { bytes[at] = byte } else { bytes.truncate(at) }
  texts[Int(input)] = bytes.utf8_lossy()

  layout = layout_file.parse(texts[2]) catch _ { return }
  before = roster_file.parse(texts[0], layout, :old_roster) catch _ { return }
  after = roster_file.parse(texts[1], layout, :new_roster) catch _ { return }
  file = between(before, after, layout)
  records = file.bytes.utf8_lossy().lines()
  expect records.size == file.updates.size and records.all(record => record.size == layout.length)
}
