// In NEW, a code has to be on the keypad and long enough, and an id can't start with #.
import random
import server/scenarios { read_file, write_file }
import ../main { file_of, old_text, refusal, run_on, run_tool, success, with_tool }
import ../samples { layout_text, status_lines }
import ./inputs {
  codes_header, codes_layout, export_of, layout_with, two_codes, unit_field, yard, yard_layout,
}

const with_shortest = "{yard_layout}shortest 4\n"

test "what a spreadsheet leaves in a damaged cell isn't sent as a code" with scenarios {
  code = each("#N/A", "4.8E+5")
  with_tool(() => {
    write_file("layout", layout_text.replace("length 16", "length 22").replace("6-9", "17-22"))
    write_file("new.csv", old_text.replace("22", code))
    expect run_tool() == refusal(["new.csv:3: the code has a character that isn't on the keypad"])
    expect read_file("out") is none
  })
}

test "codes that aren't on the keypad stop the run in NEW, and can be mended in OLD"
    with scenarios {
  damaged = "{codes_header}101,#N/A\n102,4.8E+5\n"
  off_keypad = "the code has a character that isn't on the keypad"
  with_letters = layout_with("length 10000\nkeys 0123456789ABCD")
  with_tool(() => {
    expect run_on(two_codes, damaged, codes_layout)
      == refusal(["new.csv:2: {off_keypad}", "new.csv:3: {off_keypad}"])
    expect run_on(damaged, "{codes_header}101,12AB\n", with_letters)
      == success(["wrote 2 records (0 adds, 1 change, 1 remove)"])
  })
}

// The tenant may be new, unchanged, or have an old code that can't be typed. The padding, which is
// 0, needn't be a key.
test "a new code gets through just if the keypad can type it" (seed: u64) with scenarios {
  var rng = random.new(seed), code = ""
  keys: Str = ["0123456789", "0123456789ABCD", "#*123ab", "space"][rng.below(4)]
  for _ in 0..=rng.below(4) {
    key = keys[rng.below(keys.size)]
    code.push_char(Char([key, key, key, key.lower_ascii(), u8(' ' + rng.below(95))][rng.below(5)]))
  }

  row = "1,\" {code.replace("\"", "\"\"")} \",Ann\n"
  old_row: Str = ["", row[..], "1,?!,Ann\n"][rng.below(3)]
  options = if old_row == "" { "--empty-old" } else { "" }
  layout = if keys == "0123456789" { layout_text } else { "{layout_text}\nkeys {keys}" }
  can_type = not code.is_blank() and code.trim().bytes.all(byte => keys.bytes.has(byte))
  with_tool(() => {
    result = run_on("tenant,code,name\n{old_row}", "tenant,code,name\n{row}", layout, options)
    expect result.exit_code == if can_type { 0 } else { 1 }
    expect (read_file("out") is not none) == can_type
  })
}

test "a footer and a lookup's 0 aren't sent as codes" with scenarios {
  leftovers = yard.replace("222222", "0") + "Total,3,,,\n"
  too_short = "the code is too short (it needs at least 4 characters)"
  with_tool(() => {
    expect run_on(yard, leftovers, with_shortest)
      == refusal(["new.csv:3: {too_short}", "new.csv:5: {too_short}"])
    expect read_file("out") is none
  })
}

test "a row that's commented out isn't sent as another tenant" with scenarios {
  id = each("#102", "#N/A")
  with_tool(() => {
    expect run_on(yard, yard.replace("102", id), yard_layout)
      == refusal(["new.csv:3: the tenant starts with #"])
    expect read_file("out") is none
  })
}

test "a short code or a broken id stops the run even if it hasn't changed" with scenarios {
  (damaged, message) = each(
    (yard.replace("111111", "111"), "too short"),
    (yard.replace("101", "#101"), "starts with #"),
  )
  with_tool(() => {
    result = run_on(damaged, damaged, with_shortest)
    expect result.exit_code == 1 and result.stderr.contains(message)
  })
}

test "a short code and a broken id in the old roster can be mended" with scenarios {
  damaged = yard.replace("111111", "0").replace("102", "#N/A")
  with_tool(() => {
    expect run_on(damaged, yard.replace("111111", "1234"), with_shortest)
      == success(["wrote 3 records (1 add, 1 change, 1 remove)"])
    expect read_file("out") == file_of(
      ["D 0#N/A 222222 A2   Ben", "C 00101 001234 A1   Ada", "A 00102 222222 A2   Ben"],
      40,
      "\r\n",
    )
  })
}

test "one message gives all three, between an unknown status and a missing line break"
    with scenarios {
  paid = export_of("101,111111,A1,current\n")
  layout = layout_with("length 19\n{unit_field}\n{status_lines}\nshortest 4")
  message = "new.csv:3: the row has an unknown status, and the tenant starts with #"
    + ", and the code has a character that isn't on the keypad"
    + ", and the code is too short (it needs at least 4 characters)"
    + ", and the file may be cut short, so end it with a line break if it's whole"
  with_tool(() => {
    expect run_on(paid, "{paid}#102,2x,A2,cur", layout) == refusal([message])
    expect read_file("out") is none
  })
}
