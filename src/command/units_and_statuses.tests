// A tenant may have several rows, and is suspended if any of them is denied.
import server/scenarios { read_file }
import ../main { refusal, run_on, success, with_tool }
import ../samples { status_lines }
import ./inputs { export_layout, export_of, layout_with, unit_field }

test "one unit in lien suspends its tenant, and one who has paid is restored" with scenarios {
  old_csv = export_of(
    "101,481516,A7,current\n102,234200,A3,current\n101,481516,A10,current\n"
      + "102,234200,A2,current\n103,907711,B7,overdue\n"
  )
  new_csv = export_of(
    "101,481516,A7,current\n102,234200,A2,current\n102,234200,A3,In Lien\n"
      + "103,907700,B7,current\n"
  )
  with_tool(() => {
    expect run_on(old_csv, new_csv, export_layout) == success([
      "wrote 3 records (1 add, 1 change, 1 remove)",
      "tenant 00102 is suspended",
      "tenant 00103 is restored",
    ])
    expect read_file("out") == "D 00102 234200 A2  \nC 00101 481516 A7  \nA 00103 907700 B7  \n"
  })
}

test "any number may be suspended, with no units line" with scenarios {
  old_csv = export_of(
    "101,500001,A1,current\n102,500002,A2,current\n103,500003,A3,current\n"
      + "104,500004,A4,current\n105,500005,A5,current\n"
  )
  new_csv = export_of(
    "101,500002,A1,overdue\n102,500001,A2,current\n103,500003,A3,overdue\n"
      + "104,500004,A4,overdue\n105,500005,A5,OVERDUE\n"
  )
  with_tool(() => {
    expect run_on(old_csv, new_csv, layout_with("length 19\n{unit_field}\n{status_lines}"))
      == success([
        "wrote 5 records (0 adds, 1 change, 4 removes)",
        "tenant 00101 is suspended",
        "tenant 00103 is suspended",
        "tenant 00104 is suspended",
        "tenant 00105 is suspended",
      ])
  })
}

test "rows that move, and tenants who stay off the controller, need no record" with scenarios {
  old_csv = export_of(
    "101,500001,A1,current\n101,500001,B1,current\n"
      + "102,500002,A2,overdue\n103,500003,A3,in lien\n"
  )
  new_csv = export_of(
    "0101,500001,B1,current\n102,500009,A2,in lien\n"
      + "104,500004,A4,overdue\n101,500001,A1,current\n"
  )
  with_tool(() => {
    expect run_on(old_csv, new_csv, export_layout)
      == success(["wrote 0 records (0 adds, 0 changes, 0 removes)", "tenant 00104 is suspended"])
    expect read_file("out") == ""
  })
}

test "a reserved code, rows that differ and a bad status each stop the run" with scenarios {
  (paid, owing) = ("101,500001,A1,current\n", "101,500001,A1,overdue\n")
  with_tool(() => {
    expect run_on(export_of(owing), export_of("{owing}102,500001,A2,current\n"), export_layout)
      == refusal(["new.csv:3: the code is the same as on line 2"])
    expect run_on(
      export_of("{paid}101,500001,A2,current\n"),
      export_of("{paid}101,500002,A2,current\n"),
      layout_with("length 19\nunits"),
    ) == refusal(["new.csv:3: the code differs from the tenant's first row, on line 2"])
    expect run_on(export_of(paid), export_of("101,500001,A1,auction\n"), export_layout)
      == refusal(["new.csv:2: the row has an unknown status"])
    expect run_on(export_of("101,500001,A1,auction\n"), export_of(paid), export_layout)
      == refusal(["old.csv:2: the row has an unknown status"])
    expect run_on(export_of(paid), export_of("101,500001,A1,current"), export_layout) == refusal([
      "new.csv:2: the file may be cut short, so end it with a line break if it's whole",
    ])
    expect read_file("out") is none
  })
}
