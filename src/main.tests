// These tests run the real main on a simulated machine. This file has the helpers and the main job,
// and command/ has a file for each other rule.
import random
import server/scenarios {
  CommandResult, check_all_or_nothing, check_concurrent, read_file, run_command, write_file,
}
import ./command/inputs {
  codes_header, codes_layout, export_layout, export_of, layout_with, new_export, next_yard,
  numbered_roster, old_export, two_codes, unit_field, yard, yard_layout,
}
import ./model
import ./samples { layout_text, status_lines }

pub const old_text = "tenant,code,name\n1,11,Ann\n2,22,Bo\n3,33,Cy\n4,44,Di\n"
const new_text = "tenant,code,name\n1,22,Ann\n2,11,Bo\n4,44,Di\n5,33,Ed\n"
pub const command = "old.csv new.csv layout --out out"
const several_lines = "the row runs over several lines, so remove its stray quotes or line breaks"

// Plays the scene on a machine that has `old_text`, `new_text` and `layout_text` as its inputs.
pub fn with_tool(scene: fn()) {
  files: [(Str, [u8])] = [("old.csv", old_text), ("new.csv", new_text), ("layout", layout_text)]
  scenarios.run(main, autostart: false, files: files, scene)
}

// Runs the command on the files as they are.
pub fn run_tool(options: Str = "") -> CommandResult { run_command("{command} {options}") }

// Replaces all three inputs, and runs the command.
pub fn run_on(old_csv: [u8], new_csv: [u8], layout: [u8], options: Str = "") -> CommandResult {
  write_file("old.csv", old_csv)
  write_file("new.csv", new_csv)
  write_file("layout", layout)
  run_tool(options)
}

fn printed(messages: [Text]) -> Text { messages.map(each => "gate-update: {each}\n").join("") }

// A run that writes the file, and prints this summary.
pub fn success(summary: [Text]) -> CommandResult { CommandResult { stderr: printed(summary) } }

// A run that stops for these mistakes in its input.
pub fn refusal(mistakes: [Text]) -> CommandResult {
  CommandResult { exit_code: 1, stderr: printed(mistakes) + printed(["nothing was written"]) }
}

// The update file that has these records, each filled out with spaces.
pub fn file_of(records: [Str], length: Size, ending: Str = "\n") -> Text {
  records.map(record => record.pad_end(length) + ending).join("")
}

test "writes the update file" with scenarios {
  with_tool(() => {
    expect run_tool() == success([
      "wrote 5 records (2 adds, 1 change, 2 removes)",
      "tenant 001 is removed and added back, to break a circle of codes",
    ])

    expect read_file("out") == """
      D003 0033 Cy....
      A005 0033 Ed....
      D001 0011 Ann...
      C002 0011 Bo....
      A001 0022 Ann...

      """
  })
}

test "equal rosters replace an earlier file with an empty one" with scenarios {
  with_tool(() => {
    write_file("out", "earlier")
    expect run_command("old.csv old.csv layout -o out")
      == success(["wrote 0 records (0 adds, 0 changes, 0 removes)"])
    expect read_file("out") == ""
  })
}

test "a duplicated code or a wide value in either roster stops the run" with scenarios {
  name = each("old.csv", "new.csv")
  (row, message) = each(
    ("9,44,Flo", "the code is the same as on line 2"),
    ("9,99,Florence", "the name has 8 characters, but its field has room for 6"),
  )
  earlier: Text? = each(none, "earlier")
  with_tool(() => {
    if earlier is some(text) { write_file("out", text) }
    write_file(name, "tenant,code,name\n4,44,Di\n{row}\n")
    expect run_tool() == refusal(["{name}:3: {message}"])
    expect read_file("out") == earlier
  })
}

test "two ditto marks in either roster stop the run, and don't hide a tenant" with scenarios {
  name = each("old.csv", "new.csv")
  header = each("tenant,code,note,name", "tenant,code,name,note")
  with_tool(() => {
    write_file(name, "{header}\n1,1,x,Ann\n2,2,x,\"\n3,3,x,\"\n")
    expect run_tool() == refusal(["{name}:3: {several_lines}"])
    expect read_file("out") is none
  })
}

test "a second header isn't sent as a tenant" with scenarios {
  with_tool(() => {
    write_file("layout", layout_text.replace("length 16", "length 22").replace("2-4", "17-22"))
    write_file("new.csv", old_text + "tenant,code,name\n5,55,Ed\n")
    expect run_tool() == refusal(["new.csv:6: this row is a second header"])
    expect read_file("out") is none
  })
}

test "an accent in an older encoding matters only in a column that's used" with scenarios {
  accent: [u8] = [0xe9]
  with_tool(() => {
    write_file("new.csv", concat(["tenant,code,name,note\n1,11,Jos", accent, ",\n"]))
    expect run_tool() == refusal(["new.csv:2: the name has a character that isn't printable ASCII"])
    write_file("new.csv", concat(["tenant,code,name,note\n1,11,Ann,caf", accent, "\n"]))
    expect run_tool("--leavers 3").exit_code == 0
    expect read_file("out") == "D002 0022 Bo....\nD003 0033 Cy....\nD004 0044 Di....\n"
  })
}

test "headings in an older encoding aren't mistaken for each other" with scenarios {
  headings: [u8] = [0xc8, 0xec, 0xff, ',', 0xc4, 0xee, 0xec]  // Two words in Windows-1251.
  with_tool(() => {
    write_file("new.csv", concat(["tenant,code,name,", headings, "\n1,11,Ann,a,b\n"]))
    expect run_tool("--leavers 3").exit_code == 0
    expect read_file("out") == "D002 0022 Bo....\nD003 0033 Cy....\nD004 0044 Di....\n"
  })
}

fn layout_with_field(name: [u8]) -> List<u8> {
  layout_text.bytes.replace("field name", concat(["field ", name]))
}

test "a field's name in an older encoding stops the run" with scenarios {
  // These are "name" and "house" in Russian, in Windows-1251.
  layout = layout_with_field([0xc8, 0xec, 0xff])
  header = concat(["tenant,code,", [0xc4, 0xee, 0xec], "\n"])
  with_tool(() => {
    expect run_on(header, concat([header, "1,11,Ann\n"]), layout, "--empty-old") == refusal([
      "layout:11: the field's name isn't UTF-8, so save the layout and rosters as that",
    ])
    expect read_file("out") is none
  })
}

// Spells a name of one or two letters, each in ASCII, UTF-8 or Windows-1252.
fn random_name(edit rng: random.Rng) -> List<u8> {
  letters: List<List<u8>> = [['a'], ['A'], [0xc3, 0xa9], [0xc3, 0xa8], [0xe9], [0xe8]]
  List.filled_by(1 + rng.below(2), _ => copy letters[rng.below(letters.size)]).join([])
}

test "a field is filled only from a column of its own name" (seed: u64) with scenarios {
  var rng = random.new(seed)
  field_name = random_name(edit rng)
  heading = random_name(edit rng)
  is_match = field_name.utf8() is not none and field_name.equals_no_case_ascii(heading)
  layout = layout_with_field(field_name)
  header = concat(["tenant,code,", heading, "\n"])
  with_tool(() => {
    result = run_on(header, concat([header, "1,11,Ann\n"]), layout, "--empty-old")
    expect result.exit_code == if is_match { 0 } else { 1 }
  })
}

test "a roster that's cut off inside its last code stops the run" with scenarios {
  name = each("old.csv", "new.csv")
  with_tool(() => {
    write_file(name, "tenant,name,code\n1,Ann,11\n2,Bo,2")
    expect run_tool()
      == refusal(["{name}:3: the file may be cut short, so end it with a line break if it's whole"])
    expect read_file("out") is none
  })
}

test "what a spreadsheet leaves in a damaged cell isn't sent as a code" with scenarios {
  code = each("#N/A", "4.8E+5")
  with_tool(() => {
    write_file("layout", layout_text.replace("length 16", "length 22").replace("6-9", "17-22"))
    write_file("new.csv", old_text.replace("22", code))
    expect run_tool() == refusal(["new.csv:3: the code has a character that isn't on the keypad"])
    expect read_file("out") is none
  })
}

// The tenant may be new, unchanged, or have an old code that can't be typed. The padding, which is
// 0, needn't be a key.
test "a new code gets through just if the keypad can type it" (seed: u64) with scenarios {
  var rng = random.new(seed), code = ""
  keys: Str = ["0123456789", "0123456789ABCD", "#*123ab", "space"][rng.below(4)]
  for _ in 0..=rng.below(4) {
    key = keys[rng.below(keys.size)]
    code.push_char(Char([key, key, key, key.lower_ascii(), u8(' ' + rng.below(95))][rng.below(5)]))
  }

  row = "1,\" {code.replace("\"", "\"\"")} \",Ann\n"
  old_row: Str = ["", row[..], "1,?!,Ann\n"][rng.below(3)]
  options = if old_row == "" { "--empty-old" } else { "" }
  layout = if keys == "0123456789" { layout_text } else { "{layout_text}\nkeys {keys}" }
  can_type = not code.is_blank() and code.trim().bytes.all(byte => keys.bytes.has(byte))
  with_tool(() => {
    result = run_on("tenant,code,name\n{old_row}", "tenant,code,name\n{row}", layout, options)
    expect result.exit_code == if can_type { 0 } else { 1 }
    expect (read_file("out") is not none) == can_type
  })
}

test "a code that's cut off isn't sent as a change" with scenarios {
  with_tool(() => {
    expect run_on(two_codes, "{codes_header}101,234200\n102,48", codes_layout) == refusal([
      "new.csv:3: the file may be cut short, so end it with a line break if it's whole",
    ])
  })
}

test "codes that aren't on the keypad stop the run in NEW, and can be mended in OLD"
    with scenarios {
  damaged = "{codes_header}101,#N/A\n102,4.8E+5\n"
  off_keypad = "the code has a character that isn't on the keypad"
  with_letters = layout_with("length 10000\nkeys 0123456789ABCD")
  with_tool(() => {
    expect run_on(two_codes, damaged, codes_layout)
      == refusal(["new.csv:2: {off_keypad}", "new.csv:3: {off_keypad}"])
    expect run_on(damaged, "{codes_header}101,12AB\n", with_letters)
      == success(["wrote 2 records (0 adds, 1 change, 1 remove)"])
  })
}

test "a record may have 10000 columns, and no more" with scenarios {
  (one, two) = (numbered_roster(1), numbered_roster(2))
  with_tool(() => {
    expect run_on(one, two, layout_with("length 10000"))
      == success(["wrote 1 record (1 add, 0 changes, 0 removes)"])
    expect run_on(one, two, layout_with("length 10001"))
      == refusal([`layout:1: expected a number from 1 to 10000, but found "10001"`])
  })
}

test "one unit in lien suspends its tenant, and one who has paid is restored" with scenarios {
  with_tool(() => {
    expect run_on(
      export_of(
        "101,481516,A7,current\n102,234200,A3,current\n101,481516,A10,current\n"
          + "102,234200,A2,current\n103,907711,B7,overdue\n"
      ),
      export_of(
        "101,481516,A7,current\n102,234200,A2,current\n102,234200,A3,In Lien\n"
          + "103,907700,B7,current\n"
      ),
      export_layout,
    )
      == success([
        "wrote 3 records (1 add, 1 change, 1 remove)",
        "tenant 00102 is suspended",
        "tenant 00103 is restored",
      ])
    expect read_file("out") == "D 00102 234200 A2  \nC 00101 481516 A7  \nA 00103 907700 B7  \n"
  })
}

test "any number may be suspended, with no units line" with scenarios {
  with_tool(() => {
    expect run_on(
      export_of(
        "101,500001,A1,current\n102,500002,A2,current\n103,500003,A3,current\n"
          + "104,500004,A4,current\n105,500005,A5,current\n"
      ),
      export_of(
        "101,500002,A1,overdue\n102,500001,A2,current\n103,500003,A3,overdue\n"
          + "104,500004,A4,overdue\n105,500005,A5,OVERDUE\n"
      ),
      layout_with("length 19\n{unit_field}\n{status_lines}"),
    )
      == success([
        "wrote 5 records (0 adds, 1 change, 4 removes)",
        "tenant 00101 is suspended",
        "tenant 00103 is suspended",
        "tenant 00104 is suspended",
        "tenant 00105 is suspended",
      ])
  })
}

test "rows that move, and tenants who stay off the controller, need no record" with scenarios {
  with_tool(() => {
    expect run_on(
      export_of(
        "101,500001,A1,current\n101,500001,B1,current\n102,500002,A2,overdue\n103,500003,A3,in lien\n"
      ),
      export_of(
        "0101,500001,B1,current\n102,500009,A2,in lien\n104,500004,A4,overdue\n101,500001,A1,current\n"
      ),
      export_layout,
    ) == success(["wrote 0 records (0 adds, 0 changes, 0 removes)", "tenant 00104 is suspended"])
    expect read_file("out") == ""
  })
}

test "a reserved code, rows that differ and a bad status each stop the run" with scenarios {
  (paid, owing) = ("101,500001,A1,current\n", "101,500001,A1,overdue\n")
  with_tool(() => {
    expect run_on(export_of(owing), export_of("{owing}102,500001,A2,current\n"), export_layout)
      == refusal(["new.csv:3: the code is the same as on line 2"])
    expect run_on(
      export_of("{paid}101,500001,A2,current\n"),
      export_of("{paid}101,500002,A2,current\n"),
      layout_with("length 19\nunits"),
    ) == refusal(["new.csv:3: the code differs from the tenant's first row, on line 2"])
    expect run_on(export_of(paid), export_of("101,500001,A1,auction\n"), export_layout)
      == refusal(["new.csv:2: the row has an unknown status"])
    expect run_on(export_of("101,500001,A1,auction\n"), export_of(paid), export_layout)
      == refusal(["old.csv:2: the row has an unknown status"])
    expect run_on(export_of(paid), export_of("101,500001,A1,current"), export_layout) == refusal([
      "new.csv:2: the file may be cut short, so end it with a line break if it's whole",
    ])
    expect read_file("out") is none
  })
}

test "the other options may be repeated, and their last value counts" with scenarios {
  with_tool(() => {
    expect run_tool("-o other --leavers 5 --leavers 1").exit_code == 0
    expect read_file("out") is none and read_file("other") is not none
  })
}

test "an address that's dittoed over three columns doesn't hide a tenant" with scenarios {
  (address, dittos) = ("1 Elm St,Troy,12180", `",","`)
  start = "tenant,code,unit,name,street,city,zip\n101,111111,A1,Ada,{address}\n"
  with_tool(() => {
    expect run_on(
      "{start}102,222222,A2,Ben,{dittos}\n103,333333,A3,Cy,{dittos}\n",
      "{start}102,222222,A2,Ben,{address}\n104,333333,A3,Cy,{address}\n",
      yard_layout,
    ) == refusal(["old.csv:3: {several_lines}"])
    expect read_file("out") is none
  })
}

test "two notes with one quote each don't lock out the tenants between them" with scenarios {
  joined = yard.replace(",x", `,"late, call first`).replace(",z", `,hasp is 3"`)
  with_tool(() => {
    expect run_on(yard, joined, yard_layout) == refusal(["new.csv:2: {several_lines}"])
    expect read_file("out") is none
  })
}

const zero_byte = "the file has a zero byte, so it's damaged or has to be saved as UTF-8"

test "zero bytes in place of a row don't hide its tenant" with scenarios {
  with_tool(() => {
    expect run_on(
      yard.replace("\n103,333333,A3,Cy,z\n", "\u{0}".repeat(20)),
      next_yard,
      yard_layout,
    ) == refusal(["old.csv:3: {zero_byte}"])
    expect read_file("out") is none
  })
}

test "zero bytes after a layout's comment don't hide its status lines" with scenarios {
  settings = "length 19\n# Who gets in:" + "\u{0}".repeat(status_lines.size)
  with_tool(() => {
    expect run_on(old_export, new_export, layout_with(settings))
      == refusal(["layout:2: {zero_byte}"])
    expect read_file("out") is none
  })
}

// The zero bytes may come after a bad line, a byte that isn't UTF-8 or a cell of two lines.
test "zero bytes anywhere get one message, with the first one's line" (seed: u64) with scenarios {
  var rng = random.new(seed)
  damaged = rng.below(3)
  name = ["old.csv", "new.csv", "layout"][damaged]
  whole = if name == "layout" { yard_layout.bytes } else { yard.bytes }
  var bytes = copy whole
  if rng.below(3) == 0 { bytes = concat(["\"a\nb\",", [0xe9], "\n", whole]) }
  start = rng.below(bytes.size)
  for at in start..bytes.size {
    if at == start or rng.below(2) == 0 { bytes[at] = 0 }
  }

  line = bytes[..start].split('\n').count()
  var files = [copy yard.bytes, copy next_yard.bytes, copy yard_layout.bytes]
  files[damaged] = bytes
  with_tool(() => {
    expect run_on(files[0], files[1], files[2]) == refusal(["{name}:{line}: {zero_byte}"])
    expect read_file("out") is none
  })
}

test "a row that's commented out isn't sent as another tenant" with scenarios {
  id = each("#102", "#N/A")
  with_tool(() => {
    expect run_on(yard, yard.replace("102", id), yard_layout)
      == refusal(["new.csv:3: the tenant starts with #"])
    expect read_file("out") is none
  })
}

const with_shortest = "{yard_layout}shortest 4\n"

test "a footer and a lookup's 0 aren't sent as codes" with scenarios {
  leftovers = yard.replace("222222", "0") + "Total,3,,,\n"
  too_short = "the code is too short (it needs at least 4 characters)"
  with_tool(() => {
    expect run_on(yard, leftovers, with_shortest)
      == refusal(["new.csv:3: {too_short}", "new.csv:5: {too_short}"])
    expect read_file("out") is none
  })
}

test "a short code and a broken id in the old roster can be mended" with scenarios {
  damaged = yard.replace("111111", "0").replace("102", "#N/A")
  with_tool(() => {
    expect run_on(damaged, yard.replace("111111", "1234"), with_shortest)
      == success(["wrote 3 records (1 add, 1 change, 1 remove)"])
    expect read_file("out") == file_of(
      ["D 0#N/A 222222 A2   Ben", "C 00101 001234 A1   Ada", "A 00102 222222 A2   Ben"],
      40,
      "\r\n",
    )
  })
}

test "a short code or a broken id stops the run even if it hasn't changed" with scenarios {
  (damaged, message) = each(
    (yard.replace("111111", "111"), "too short"),
    (yard.replace("101", "#101"), "starts with #"),
  )
  with_tool(() => {
    result = run_on(damaged, damaged, with_shortest)
    expect result.exit_code == 1 and result.stderr.contains(message)
  })
}

test "a bad layout stops the run" with scenarios {
  with_tool(() => {
    write_file("layout", layout_text.replace("2-4", "2-6"))
    expect run_tool() == refusal(["layout: fields tenant and code overlap"])
    expect read_file("out") is none
  })
}

test "the output can't replace an input" with scenarios {
  name = each("old.csv", "new.csv", "layout")
  with_tool(() => {
    kept = read_file(name)
    expect run_command("old.csv new.csv layout -o ./{name}")
      == CommandResult { exit_code: 2, stderr: "gate-update: --out would overwrite {name}\n" }
    expect read_file(name) == kept
  })
}

test "files that can't be read or written, and a wrong command line" with scenarios {
  with_tool(() => {
    expect run_command("old.csv gone.csv layout -o out")
      == CommandResult { exit_code: 2, stderr: "gate-update: gone.csv: no such file or folder\n" }
    expect run_command("old.csv new.csv layout -o gone/out") == CommandResult {
      exit_code: 3,
      stderr: "gate-update: couldn't write gone/out: no such file or folder\n",
    }

    expect run_command("old.csv new.csv layout").exit_code == 2
    expect run_command("--help").stdout.contains("usage")
    expect read_file("out") is none
  })
}

test "random layouts and rosters give what a plain model expects" (seed: u64) with scenarios {
  var rng = random.new(seed)
  format = model.random_format(edit rng)
  check_against_model(edit rng, format)
}

test "random units and statuses give what a plain model expects" (seed: u64) with scenarios {
  var rng = random.new(seed)
  var format = model.random_format(edit rng)
  format.add_accounts(edit rng)
  check_against_model(edit rng, format)
}

// The messages are compared whole, so this also shows that none of them has a code or a status.
fn check_against_model(edit rng: random.Rng, format: model.Format) {
  before = model.random_roster(edit rng, format, is_new: false)
  after = model.random_roster(edit rng, format, is_new: true)
  first = model.random_id(edit rng)
  (usual, opposite) = if before.is_empty() { ("--empty-old", "") } else { ("", "--empty-old") }
  with_tool(() => {
    var result = run_on(before.text, after.text, format.text(), usual)
    for (name, file) in [("old.csv", before), ("new.csv", after)] {
      if file.complaints.is_empty() { continue }
      expect result == refusal(file.complaints.map(each => "{name}:{each}"))
      expect read_file("out") is none
      return
    }

    mistaken = run_tool(opposite)
    expect mistaken.exit_code == 1 and mistaken.stderr.contains("--empty-old")

    gone = format.leavers(before, after)
    if format.objections(gone, before) is some(messages) {
      expect result == refusal(messages.map(each => "new.csv: {each}"))
      expect read_file("out") is none
      result = run_tool("{usual} --leavers {gone.size}")
    }

    updates = read_file("out") else panic("nothing was written: {result.stderr}")
    expect result == CommandResult { stderr: format.play(updates, before, after) }

    result = run_tool("{usual} --leavers {gone.size} --first '{first}'")
    id = format.named(first, before, after) else {
      expect result.exit_code == 1 and result.stderr.contains("names no tenant")
      expect read_file("out") == updates
      return
    }

    (moved, last_line) = format.with_first(id, updates, before)
    expect read_file("out") == moved
    expect result
      == CommandResult { stderr: format.play(moved, before, after, has_first: true) + last_line }
  })
}

test "whatever fails, the update file is the earlier one or the whole new one" with scenarios {
  with_tool(() => {
    write_file("out", "earlier")
    check_all_or_nothing(command)
  })
}

test "two runs at once never mix their records" with scenarios {
  with_tool(() => check_concurrent(command, "new.csv old.csv layout --out out"))
}
