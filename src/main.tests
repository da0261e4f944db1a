// These tests run the real main on a simulated machine. This file has the helpers and the main job,
// and command/ has a file for each other rule.
import random
import server/scenarios {
  CommandResult, check_all_or_nothing, check_concurrent, read_file, run_command, write_file,
}
import ./command/inputs { export_layout, export_of, layout_with, numbered_roster, unit_field }
import ./model
import ./samples { layout_text, status_lines }

pub const old_text = "tenant,code,name\n1,11,Ann\n2,22,Bo\n3,33,Cy\n4,44,Di\n"
const new_text = "tenant,code,name\n1,22,Ann\n2,11,Bo\n4,44,Di\n5,33,Ed\n"
pub const command = "old.csv new.csv layout --out out"

// Plays the scene on a machine that has `old_text`, `new_text` and `layout_text` as its inputs.
pub fn with_tool(scene: fn()) {
  files: [(Str, [u8])] = [("old.csv", old_text), ("new.csv", new_text), ("layout", layout_text)]
  scenarios.run(main, autostart: false, files: files, scene)
}

// Runs the command on the files as they are.
pub fn run_tool(options: Str = "") -> CommandResult { run_command("{command} {options}") }

// Replaces all three inputs, and runs the command.
pub fn run_on(old_csv: [u8], new_csv: [u8], layout: [u8], options: Str = "") -> CommandResult {
  write_file("old.csv", old_csv)
  write_file("new.csv", new_csv)
  write_file("layout", layout)
  run_tool(options)
}

fn printed(messages: [Text]) -> Text { messages.map(each => "gate-update: {each}\n").join("") }

// A run that writes the file, and prints this summary.
pub fn success(summary: [Text]) -> CommandResult { CommandResult { stderr: printed(summary) } }

// A run that stops for these mistakes in its input.
pub fn refusal(mistakes: [Text]) -> CommandResult {
  CommandResult { exit_code: 1, stderr: printed(mistakes) + printed(["nothing was written"]) }
}

// The update file that has these records, each filled out with spaces.
pub fn file_of(records: [Str], length: Size, ending: Str = "\n") -> Text {
  records.map(record => record.pad_end(length) + ending).join("")
}

test "writes the update file" with scenarios {
  with_tool(() => {
    expect run_tool() == success([
      "wrote 5 records (2 adds, 1 change, 2 removes)",
      "tenant 001 is removed and added back, to break a circle of codes",
    ])

    expect read_file("out") == """
      D003 0033 Cy....
      A005 0033 Ed....
      D001 0011 Ann...
      C002 0011 Bo....
      A001 0022 Ann...

      """
  })
}

test "equal rosters replace an earlier file with an empty one" with scenarios {
  with_tool(() => {
    write_file("out", "earlier")
    expect run_command("old.csv old.csv layout -o out")
      == success(["wrote 0 records (0 adds, 0 changes, 0 removes)"])
    expect read_file("out") == ""
  })
}

test "a duplicated code or a wide value in either roster stops the run" with scenarios {
  name = each("old.csv", "new.csv")
  (row, message) = each(
    ("9,44,Flo", "the code is the same as on line 2"),
    ("9,99,Florence", "the name has 8 characters, but its field has room for 6"),
  )
  earlier: Text? = each(none, "earlier")
  with_tool(() => {
    if earlier is some(text) { write_file("out", text) }
    write_file(name, "tenant,code,name\n4,44,Di\n{row}\n")
    expect run_tool() == refusal(["{name}:3: {message}"])
    expect read_file("out") == earlier
  })
}

test "a second header isn't sent as a tenant" with scenarios {
  with_tool(() => {
    write_file("layout", layout_text.replace("length 16", "length 22").replace("2-4", "17-22"))
    write_file("new.csv", old_text + "tenant,code,name\n5,55,Ed\n")
    expect run_tool() == refusal(["new.csv:6: this row is a second header"])
    expect read_file("out") is none
  })
}

test "a record may have 10000 columns, and no more" with scenarios {
  (one, two) = (numbered_roster(1), numbered_roster(2))
  with_tool(() => {
    expect run_on(one, two, layout_with("length 10000"))
      == success(["wrote 1 record (1 add, 0 changes, 0 removes)"])
    expect run_on(one, two, layout_with("length 10001"))
      == refusal([`layout:1: expected a number from 1 to 10000, but found "10001"`])
  })
}

test "one unit in lien suspends its tenant, and one who has paid is restored" with scenarios {
  with_tool(() => {
    expect run_on(
      export_of(
        "101,481516,A7,current\n102,234200,A3,current\n101,481516,A10,current\n"
          + "102,234200,A2,current\n103,907711,B7,overdue\n"
      ),
      export_of(
        "101,481516,A7,current\n102,234200,A2,current\n102,234200,A3,In Lien\n"
          + "103,907700,B7,current\n"
      ),
      export_layout,
    )
      == success([
        "wrote 3 records (1 add, 1 change, 1 remove)",
        "tenant 00102 is suspended",
        "tenant 00103 is restored",
      ])
    expect read_file("out") == "D 00102 234200 A2  \nC 00101 481516 A7  \nA 00103 907700 B7  \n"
  })
}

test "any number may be suspended, with no units line" with scenarios {
  with_tool(() => {
    expect run_on(
      export_of(
        "101,500001,A1,current\n102,500002,A2,current\n103,500003,A3,current\n"
          + "104,500004,A4,current\n105,500005,A5,current\n"
      ),
      export_of(
        "101,500002,A1,overdue\n102,500001,A2,current\n103,500003,A3,overdue\n"
          + "104,500004,A4,overdue\n105,500005,A5,OVERDUE\n"
      ),
      layout_with("length 19\n{unit_field}\n{status_lines}"),
    )
      == success([
        "wrote 5 records (0 adds, 1 change, 4 removes)",
        "tenant 00101 is suspended",
        "tenant 00103 is suspended",
        "tenant 00104 is suspended",
        "tenant 00105 is suspended",
      ])
  })
}

test "rows that move, and tenants who stay off the controller, need no record" with scenarios {
  with_tool(() => {
    expect run_on(
      export_of(
        "101,500001,A1,current\n101,500001,B1,current\n102,500002,A2,overdue\n103,500003,A3,in lien\n"
      ),
      export_of(
        "0101,500001,B1,current\n102,500009,A2,in lien\n104,500004,A4,overdue\n101,500001,A1,current\n"
      ),
      export_layout,
    ) == success(["wrote 0 records (0 adds, 0 changes, 0 removes)", "tenant 00104 is suspended"])
    expect read_file("out") == ""
  })
}

test "a reserved code, rows that differ and a bad status each stop the run" with scenarios {
  (paid, owing) = ("101,500001,A1,current\n", "101,500001,A1,overdue\n")
  with_tool(() => {
    expect run_on(export_of(owing), export_of("{owing}102,500001,A2,current\n"), export_layout)
      == refusal(["new.csv:3: the code is the same as on line 2"])
    expect run_on(
      export_of("{paid}101,500001,A2,current\n"),
      export_of("{paid}101,500002,A2,current\n"),
      layout_with("length 19\nunits"),
    ) == refusal(["new.csv:3: the code differs from the tenant's first row, on line 2"])
    expect run_on(export_of(paid), export_of("101,500001,A1,auction\n"), export_layout)
      == refusal(["new.csv:2: the row has an unknown status"])
    expect run_on(export_of("101,500001,A1,auction\n"), export_of(paid), export_layout)
      == refusal(["old.csv:2: the row has an unknown status"])
    expect run_on(export_of(paid), export_of("101,500001,A1,current"), export_layout) == refusal([
      "new.csv:2: the file may be cut short, so end it with a line break if it's whole",
    ])
    expect read_file("out") is none
  })
}

test "the other options may be repeated, and their last value counts" with scenarios {
  with_tool(() => {
    expect run_tool("-o other --leavers 5 --leavers 1").exit_code == 0
    expect read_file("out") is none and read_file("other") is not none
  })
}

test "a bad layout stops the run" with scenarios {
  with_tool(() => {
    write_file("layout", layout_text.replace("2-4", "2-6"))
    expect run_tool() == refusal(["layout: fields tenant and code overlap"])
    expect read_file("out") is none
  })
}

test "the output can't replace an input" with scenarios {
  name = each("old.csv", "new.csv", "layout")
  with_tool(() => {
    kept = read_file(name)
    expect run_command("old.csv new.csv layout -o ./{name}")
      == CommandResult { exit_code: 2, stderr: "gate-update: --out would overwrite {name}\n" }
    expect read_file(name) == kept
  })
}

test "files that can't be read or written, and a wrong command line" with scenarios {
  with_tool(() => {
    expect run_command("old.csv gone.csv layout -o out")
      == CommandResult { exit_code: 2, stderr: "gate-update: gone.csv: no such file or folder\n" }
    expect run_command("old.csv new.csv layout -o gone/out") == CommandResult {
      exit_code: 3,
      stderr: "gate-update: couldn't write gone/out: no such file or folder\n",
    }

    expect run_command("old.csv new.csv layout").exit_code == 2
    expect run_command("--help").stdout.contains("usage")
    expect read_file("out") is none
  })
}

test "random layouts and rosters give what a plain model expects" (seed: u64) with scenarios {
  var rng = random.new(seed)
  format = model.random_format(edit rng)
  check_against_model(edit rng, format)
}

test "random units and statuses give what a plain model expects" (seed: u64) with scenarios {
  var rng = random.new(seed)
  var format = model.random_format(edit rng)
  format.add_accounts(edit rng)
  check_against_model(edit rng, format)
}

// The messages are compared whole, so this also shows that none of them has a code or a status.
fn check_against_model(edit rng: random.Rng, format: model.Format) {
  before = model.random_roster(edit rng, format, is_new: false)
  after = model.random_roster(edit rng, format, is_new: true)
  first = model.random_id(edit rng)
  (usual, opposite) = if before.is_empty() { ("--empty-old", "") } else { ("", "--empty-old") }
  with_tool(() => {
    var result = run_on(before.text, after.text, format.text(), usual)
    for (name, file) in [("old.csv", before), ("new.csv", after)] {
      if file.complaints.is_empty() { continue }
      expect result == refusal(file.complaints.map(each => "{name}:{each}"))
      expect read_file("out") is none
      return
    }

    mistaken = run_tool(opposite)
    expect mistaken.exit_code == 1 and mistaken.stderr.contains("--empty-old")

    gone = format.leavers(before, after)
    if format.objections(gone, before) is some(messages) {
      expect result == refusal(messages.map(each => "new.csv: {each}"))
      expect read_file("out") is none
      result = run_tool("{usual} --leavers {gone.size}")
    }

    updates = read_file("out") else panic("nothing was written: {result.stderr}")
    expect result == CommandResult { stderr: format.play(updates, before, after) }

    result = run_tool("{usual} --leavers {gone.size} --first '{first}'")
    id = format.named(first, before, after) else {
      expect result.exit_code == 1 and result.stderr.contains("names no tenant")
      expect read_file("out") == updates
      return
    }

    (moved, last_line) = format.with_first(id, updates, before)
    expect read_file("out") == moved
    expect result
      == CommandResult { stderr: format.play(moved, before, after, has_first: true) + last_line }
  })
}

test "whatever fails, the update file is the earlier one or the whole new one" with scenarios {
  with_tool(() => {
    write_file("out", "earlier")
    check_all_or_nothing(command)
  })
}

test "two runs at once never mix their records" with scenarios {
  with_tool(() => check_concurrent(command, "new.csv old.csv layout --out out"))
}
