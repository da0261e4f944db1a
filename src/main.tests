// These tests run the real main on a simulated machine. This file has the helpers and the main job,
// and command/ has a file for each other rule.
import server/scenarios { CommandResult, read_file, run_command, write_file }
import ./command/inputs { layout_with, numbered_roster, three_units, unit_layout }
import ./samples { layout_text }

pub const old_text = "tenant,code,name\n1,11,Ann\n2,22,Bo\n3,33,Cy\n4,44,Di\n"
const new_text = "tenant,code,name\n1,22,Ann\n2,11,Bo\n4,44,Di\n5,33,Ed\n"
pub const command = "old.csv new.csv layout --out out"

// Plays the scene on a machine that has `old_text`, `new_text` and `layout_text` as its inputs.
pub fn with_tool(scene: fn()) {
  files: [(Str, [u8])] = [("old.csv", old_text), ("new.csv", new_text), ("layout", layout_text)]
  scenarios.run(main, autostart: false, files: files, scene)
}

// Runs the command on the files as they are.
pub fn run_tool(options: Str = "") -> CommandResult { run_command("{command} {options}") }

// Replaces all three inputs, and runs the command.
pub fn run_on(old_csv: [u8], new_csv: [u8], layout: [u8], options: Str = "") -> CommandResult {
  write_file("old.csv", old_csv)
  write_file("new.csv", new_csv)
  write_file("layout", layout)
  run_tool(options)
}

fn printed(messages: [Text]) -> Text { messages.map(each => "gate-update: {each}\n").join("") }

// A run that writes the file, and prints this summary.
pub fn success(summary: [Text]) -> CommandResult { CommandResult { stderr: printed(summary) } }

// A run that stops for these mistakes in its input.
pub fn refusal(mistakes: [Text]) -> CommandResult {
  CommandResult { exit_code: 1, stderr: printed(mistakes) + printed(["nothing was written"]) }
}

// The update file that has these records, each filled out with spaces.
pub fn file_of(records: [Str], length: Size, ending: Str = "\n") -> Text {
  records.map(record => record.pad_end(length) + ending).join("")
}

test "writes the update file" with scenarios {
  with_tool(() => {
    expect run_tool() == success([
      "wrote 5 records (2 adds, 1 change, 2 removes)",
      "tenant 001 is removed and added back, to break a circle of codes",
    ])

    expect read_file("out") == """
      D003 0033 Cy....
      A005 0033 Ed....
      D001 0011 Ann...
      C002 0011 Bo....
      A001 0022 Ann...

      """
  })
}

test "a circle of three codes is broken by removing one tenant" with scenarios {
  passed_on = "tenant,code,unit\n101,222222,A1\n102,333333,A2\n103,111111,A3\n"
  with_tool(() => {
    expect run_on(three_units, passed_on, unit_layout) == success([
      "wrote 4 records (1 add, 2 changes, 1 remove)",
      "tenant 00101 is removed and added back, to break a circle of codes",
    ])
    expect read_file("out") == file_of(
      ["D 00101 111111 A1", "C 00103 111111 A3", "C 00102 333333 A2", "A 00101 222222 A1"],
      19,
    )
  })
}

test "equal rosters replace an earlier file with an empty one" with scenarios {
  with_tool(() => {
    write_file("out", "earlier")
    expect run_command("old.csv old.csv layout -o out")
      == success(["wrote 0 records (0 adds, 0 changes, 0 removes)"])
    expect read_file("out") == ""
  })
}

test "a duplicated code or a wide value in either roster stops the run" with scenarios {
  name = each("old.csv", "new.csv")
  (row, message) = each(
    ("9,44,Flo", "the code is the same as on line 2"),
    ("9,99,Florence", "the name has 8 characters, but its field has room for 6"),
  )
  earlier: Text? = each(none, "earlier")
  with_tool(() => {
    if earlier is some(text) { write_file("out", text) }
    write_file(name, "tenant,code,name\n4,44,Di\n{row}\n")
    expect run_tool() == refusal(["{name}:3: {message}"])
    expect read_file("out") == earlier
  })
}

test "a code with one digit too many isn't cut to fit" with scenarios {
  with_tool(() => {
    expect run_on(three_units, three_units.replace("222222", "2222222"), unit_layout)
      == refusal(["new.csv:3: the code has 7 characters, but its field has room for 6"])
    expect read_file("out") is none
  })
}

test "a second header isn't sent as a tenant" with scenarios {
  with_tool(() => {
    write_file("layout", layout_text.replace("length 16", "length 22").replace("2-4", "17-22"))
    write_file("new.csv", old_text + "tenant,code,name\n5,55,Ed\n")
    expect run_tool() == refusal(["new.csv:6: this row is a second header"])
    expect read_file("out") is none
  })
}

test "a bad layout stops the run" with scenarios {
  with_tool(() => {
    write_file("layout", layout_text.replace("2-4", "2-6"))
    expect run_tool() == refusal(["layout: fields tenant and code overlap"])
    expect read_file("out") is none
  })
}

test "a record may have 10000 columns, and no more" with scenarios {
  (one, two) = (numbered_roster(1), numbered_roster(2))
  with_tool(() => {
    expect run_on(one, two, layout_with("length 10000"))
      == success(["wrote 1 record (1 add, 0 changes, 0 removes)"])
    expect run_on(one, two, layout_with("length 10001"))
      == refusal([`layout:1: expected a number from 1 to 10000, but found "10001"`])
  })
}

test "the other options may be repeated, and their last value counts" with scenarios {
  with_tool(() => {
    expect run_tool("-o other --leavers 5 --leavers 1").exit_code == 0
    expect read_file("out") is none and read_file("other") is not none
  })
}

test "files that can't be read or written, and a wrong command line" with scenarios {
  with_tool(() => {
    expect run_command("old.csv gone.csv layout -o out")
      == CommandResult { exit_code: 2, stderr: "gate-update: gone.csv: no such file or folder\n" }
    expect run_command("old.csv new.csv layout -o gone/out") == CommandResult {
      exit_code: 3,
      stderr: "gate-update: couldn't write gone/out: no such file or folder\n",
    }

    expect run_command("old.csv new.csv layout").exit_code == 2
    expect run_command("--help").stdout.contains("usage")
    expect read_file("out") is none
  })
}
