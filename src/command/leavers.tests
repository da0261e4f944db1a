// Too many leavers stop the run, unless --leavers gives their number.
import random
import server/scenarios { read_file, write_file }
import ../main { refusal, run_on, run_tool, success, with_tool }
import ../samples { layout_text }
import ./inputs {
  codes_header, codes_layout, export_layout, export_of, numbered_roster, numbered_rows,
}

test "a new roster that's cut off after its first tenant stops the run" with scenarios {
  with_tool(() => {
    write_file("out", "earlier")
    write_file("new.csv", "tenant,code,name\n1,11,Ann\n")
    expect run_tool() == refusal([
      "new.csv: tenant 002 is no longer listed",
      "new.csv: tenant 003 is no longer listed",
      "new.csv: tenant 004 is no longer listed",
      "new.csv: 3 of 4 tenants would leave, so rows may have been lost",
      "new.csv: if it's whole, run again with --leavers 3",
    ])

    expect read_file("out") == "earlier"
  })
}

test "three leavers are too many of 29 tenants, but not of 30" with scenarios {
  swapped = "{codes_header}101,500002\n102,500001\n{numbered_rows(3, 27)}"
  with_tool(() => {
    expect run_on(numbered_roster(29), numbered_roster(26), codes_layout) == refusal([
      "new.csv: tenant 00127 is no longer listed",
      "new.csv: tenant 00128 is no longer listed",
      "new.csv: tenant 00129 is no longer listed",
      "new.csv: 3 of 29 tenants would leave, so rows may have been lost",
      "new.csv: if it's whole, run again with --leavers 3",
    ])
    expect run_on(numbered_roster(30), swapped, codes_layout) == success([
      "wrote 6 records (1 add, 1 change, 4 removes)",
      "tenant 00101 is removed and added back, to break a circle of codes",
    ])
  })
}

test "the right --leavers lets many leave, and a wrong one stops even one" with scenarios {
  five = numbered_roster(5)
  with_tool(() => {
    expect run_on(five, "tenant,code,note\n101,500001,paid", codes_layout, "--leavers 4")
      == success(["wrote 4 records (0 adds, 0 changes, 4 removes)"])
    expect run_on(five, numbered_roster(4), codes_layout, "--leavers 2") == refusal([
      "new.csv: tenant 00105 is no longer listed",
      "new.csv: 1 of 5 tenants would leave, which isn't the number given",
      "new.csv: if it's whole, run again with --leavers 1",
    ])
  })
}

// Those who stay trade codes and spell their ids another way, and newcomers may make up the number.
test "lost rows get through only if they're few, or were counted" (seed: u64) with scenarios {
  var rng = random.new(seed)
  lost = rng.below(6)
  total = max(lost, [rng.below(8), 10 * lost - 1, 10 * lost][rng.below(3)])
  var ids = List.filled_by(total, at => at + 1)
  rng.shuffle(edit ids)
  old_rows = ids.map(id => "{id},{id},\n")
  var listed = ids.filter(id => id > lost) + List.filled_by(rng.below(6), at => 100 + at)
  codes = listed.sorted()
  rng.shuffle(edit listed)
  new_rows = List.filled_by(listed.size, at => "{listed[at].zero_pad(3)},{codes[at]},\n")
  given: Int? = if rng.below(2) == 0 { none } else { [lost, rng.below(6)][rng.below(2)] }
  var options = if total == 0 { "--empty-old" } else { "" }
  if given is some(count) { options.add(" --leavers {count}") }
  header = "tenant,code,name\n"
  with_tool(() => {
    result = run_on(header + old_rows.join(""), header + new_rows.join(""), layout_text, options)
    is_allowed = if given is none { lost <= max(2, total / 10) } else { given == lost }
    expect result.exit_code == if is_allowed { 0 } else { 1 }
    expect (read_file("out") is not none) == is_allowed
    if not is_allowed {
      expect result.stderr.contains(" {lost} of {total} tenants ")
      expect result.stderr.contains(" --leavers {lost}\n")
    }
  })
}

test "the rule for leavers counts tenants, suspended or not, and never rows" with scenarios {
  with_tool(() => {
    result = run_on(
      export_of(
        "101,500001,A1,current\n102,500002,A2,overdue\n102,500002,B2,current\n"
          + "103,500003,A3,in lien\n104,500004,A4,current\n104,500004,B4,current\n"
      ),
      export_of("101,500001,A1,current\n"),
      export_layout,
    )
    expect result.exit_code == 1 and result.stderr.contains(" 3 of 4 tenants ")
    expect run_tool("--leavers 3") == success(["wrote 1 record (0 adds, 0 changes, 1 remove)"])
    expect read_file("out") == "D 00104 500004 A4  \n"
  })
}

test "leavers aren't counted while a roster has a bad row" with scenarios {
  option = each("", "--leavers 0", "--leavers 3")
  with_tool(() => {
    write_file("new.csv", "tenant,code,name\n1,,Ann\n")
    expect run_tool(option) == refusal(["new.csv:2: the code is blank"])
  })
}

test "--leavers takes any whole number, and nothing else" with scenarios {
  with_tool(() => {
    for word in ["", "=", " -1", " -0", " +1", " 1.0", " 1e0", " 0x1", " 1_0", " one"] {
      expect run_tool("--leavers{word}").exit_code == 2
    }

    expect run_tool("--leavers 18446744073709551617").exit_code == 1
    expect read_file("out") is none
    expect run_tool("--leavers 01").exit_code == 0
  })
}
