// --out never replaces an input, and is never left half written.
import server/scenarios {
  CommandResult, check_all_or_nothing, check_concurrent, read_file, run_command, write_file,
}
import ../main { command, with_tool }

test "the output can't replace an input" with scenarios {
  name = each("old.csv", "new.csv", "layout")
  with_tool(() => {
    kept = read_file(name)
    expect run_command("old.csv new.csv layout -o ./{name}")
      == CommandResult { exit_code: 2, stderr: "gate-update: --out would overwrite {name}\n" }
    expect read_file(name) == kept
  })
}

test "whatever fails, the update file is the earlier one or the whole new one" with scenarios {
  with_tool(() => {
    write_file("out", "earlier")
    check_all_or_nothing(command)
  })
}

test "two runs at once never mix their records" with scenarios {
  with_tool(() => check_concurrent(command, "new.csv old.csv layout --out out"))
}
