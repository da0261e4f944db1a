// --first moves one tenant's record as near to the front as their code allows.
import server/scenarios { read_file, run_command, write_file }
import ../main { file_of, refusal, run_on, run_tool, success, with_tool }
import ../samples { layout_text }
import ./inputs {
  export_layout, export_of, layout_with, new_export, old_export, three_units, unit_layout,
}

test "--first moves an add or a remove to the front, or says that there's no record"
    with scenarios {
  (d102, d105) = ("D 00102 234200 A2", "D 00105 660218 C4")
  (c101, a103) = ("C 00101 481516 A7", "A 00103 907700 B7")
  (id, records, line) = each(
    ("103", [a103, d102, d105, c101], "tenant 00103 goes first"),
    ("00105", [d105, d102, c101, a103], "tenant 00105 goes first"),
    ("102", [d102, d105, c101, a103], "tenant 00102 goes first"),
    ("104", [d102, d105, c101, a103], "tenant 00104 has no record"),
    ("106", [d102, d105, c101, a103], "tenant 00106 has no record"),
  )
  with_tool(() => {
    expect run_on(old_export, new_export, export_layout, "--first {id}") == success([
      "wrote 4 records (1 add, 1 change, 2 removes)",
      "tenant 00102 is suspended",
      "tenant 00103 is restored",
      "tenant 00105 is suspended",
      line,
    ])
    expect read_file("out") == file_of(records, 19)
  })
}

test "--first is trimmed and padded, and puts a change ahead of a leaver" with scenarios {
  with_tool(() => {
    expect run_on(
      export_of("101,481516,A1,current\n102,234200,A2,current\n104,550132,C1,current\n"),
      export_of("101,481516,A7,current\n104,808080,C1,current\n"),
      export_layout,
      "--first ' 0104 '",
    ) == success(["wrote 3 records (0 adds, 2 changes, 1 remove)", "tenant 00104 goes first"])
    expect read_file("out")
      == file_of(["C 00104 808080 C1", "D 00102 234200 A2", "C 00101 481516 A7"], 19)
  })
}

test "--first can name a suspended tenant who's in only one roster" with scenarios {
  id = each("00101", "00102")
  with_tool(() => {
    result = run_on(
      export_of("101,1,A1,overdue\n"),
      export_of("102,2,A2,overdue\n"),
      export_layout,
      "--first {id}",
    )
    expect result.exit_code == 0 and result.stderr.ends_with("tenant {id} has no record\n")
  })
}

test "--first doesn't give out a code before it's free, and says so" with scenarios {
  circle = "D001 0011 Ann...\nC002 0011 Bo....\nA001 0022 Ann...\n"
  chain = "D003 0033 Cy....\nA005 0033 Ed....\n"
  (id, records, number) =
    each(("001", circle + chain, 3), ("002", circle + chain, 2), ("005", chain + circle, 2))
  with_tool(() => {
    expect run_tool("--first {id}") == success([
      "wrote 5 records (2 adds, 1 change, 2 removes)",
      "tenant 001 is removed and added back, to break a circle of codes",
      "tenant {id} has to wait for their new code, and gets it in record {number}",
    ])
    expect read_file("out") == records
  })
}

test "--first waits for the leaver who holds the code, and for no other" with scenarios {
  new_csv = "tenant,code,unit\n101,111111,A1\n104,333333,A3\n"
  with_tool(() => {
    expect run_on(three_units, new_csv, unit_layout, "--first 104") == success([
      "wrote 3 records (1 add, 0 changes, 2 removes)",
      "tenant 00104 has to wait for their new code, and gets it in record 2",
    ])
    expect read_file("out")
      == file_of(["D 00103 333333 A3", "A 00104 333333 A3", "D 00102 222222 A2"], 19)
  })
}

test "an ID that names no tenant stops the run, and isn't shown" with scenarios {
  (id, reason) = each(
    ("107", "it's in neither roster"),
    ("000103", "it has 6 characters, but its field has room for 5"),
    ("é", "it has a character that isn't printable ASCII"),
  )
  with_tool(() => {
    write_file("out", "earlier")
    expect run_on(old_export, new_export, export_layout, "--first {id}")
      == refusal(["--first: the ID names no tenant, since {reason}"])
    expect read_file("out") == "earlier"
  })
}

test "the ID is judged only once the layout, the rosters and the leavers pass" with scenarios {
  option = each("--first 107", "--first 1234567")
  few = export_of("101,481516,A1,current\n103,907700,B7,current\n106,713355,C9,overdue\n")
  with_tool(() => {
    for (old_csv, new_csv, layout, message) in [
      (old_export, new_export, layout_with("length 0"), "layout:1:"),
      (export_of("101\n"), new_export, export_layout, "old.csv:2:"),
      (old_export, export_of("101\n"), export_layout, "new.csv:2:"),
      (old_export, few, export_layout, "--leavers 3"),
    ] {
      result = run_on(old_csv, new_csv, layout, option)
      expect result.exit_code == 1 and result.stderr.contains(message)
      expect result == run_tool()
    }
  })
}

test "a blank ID or a second --first is a wrong command line" with scenarios {
  option = each(
    "",
    " ' '",
    " '\t'",
    " ''",
    "=",
    " 1 --first 2",
    " 1 --first=1",
    "=-- --first 1",
    " -- --first 1",
  )
  with_tool(() => {
    result = run_tool("--first{option}")
    expect result.exit_code == 2 and result.stderr.contains("--first")
    expect read_file("out") is none
  })
}

test "a file that's named --first isn't a second one" with scenarios {
  with_tool(() => {
    write_file("--first", layout_text)
    expect run_command("--first 3 --out=--first=2 -- old.csv new.csv --first").exit_code == 0
  })
}
