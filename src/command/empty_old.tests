// OLD may have no tenants just when --empty-old is given.
import server/scenarios { read_file }
import ../main { file_of, refusal, run_on, run_tool, success, with_tool }
import ./inputs { export_layout, export_of, next_yard, yard, yard_header, yard_layout }

const no_tenants = "it has no tenants, so if the controller holds none, run again with --empty-old"

test "--empty-old allows a first load" with scenarios {
  with_tool(() => {
    expect run_on(
      yard_header,
      yard.replace(",x", `,"late, hasp is 3"""`),
      yard_layout,
      "--empty-old",
    ) == success(["wrote 3 records (3 adds, 0 changes, 0 removes)"])
    expect read_file("out") == file_of(
      ["A 00101 111111 A1   Ada", "A 00102 222222 A2   Ben", "A 00103 333333 A3   Cy"],
      40,
      "\r\n",
    )
  })
}

test "an old roster whose line breaks became spaces isn't taken for an empty one" with scenarios {
  with_tool(() => {
    expect run_on(yard.trim().replace("\n", " ") + "\n", next_yard, yard_layout)
      == refusal(["old.csv: {no_tenants}"])
    expect read_file("out") is none
  })
}

test "an empty old roster needs --empty-old even if the new one is empty too" with scenarios {
  with_tool(() => {
    expect run_on("{yard_header},,\n", yard_header, yard_layout)
      == refusal(["old.csv: {no_tenants}"])
    expect read_file("out") is none
    expect run_tool("--empty-old").exit_code == 0 and read_file("out") == ""
  })
}

test "an old roster whose only tenant is suspended isn't empty" with scenarios {
  with_tool(() => {
    expect run_on(
      export_of("101,1,A1,overdue\n"),
      export_of("101,1,A1,current\n"),
      export_layout,
      "--empty-old",
    ) == refusal(["old.csv: --empty-old was given, but it has 1 tenant"])
    expect read_file("out") is none
    expect run_tool().exit_code == 0
  })
}

test "--empty-old is judged after the rosters, and before the leavers and --first" with scenarios {
  (old_file, option, message) = each(
    (yard_header[..], "", no_tenants),
    (yard[..], "--empty-old", "--empty-old was given, but it has 3 tenants"),
  )
  with_tool(() => {
    expect run_on(old_file, "{yard_header}101,,,,\n", yard_layout, option)
      == refusal(["new.csv:2: the code is blank"])
    expect run_on(old_file, yard, yard_layout, "{option} --leavers 9 --first 999")
      == refusal(["old.csv: {message}"])
  })
}
