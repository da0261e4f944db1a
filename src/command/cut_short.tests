// A roster whose last row may have lost the end of a value stops the run.
import server/scenarios { read_file, write_file }
import ../main { refusal, run_on, run_tool, with_tool }
import ./inputs { codes_header, codes_layout, two_codes }

const cut_short = "the file may be cut short, so end it with a line break if it's whole"

test "a roster that's cut off inside its last code stops the run" with scenarios {
  name = each("old.csv", "new.csv")
  with_tool(() => {
    write_file(name, "tenant,name,code\n1,Ann,11\n2,Bo,2")
    expect run_tool() == refusal(["{name}:3: {cut_short}"])
    expect read_file("out") is none
  })
}

test "a code that's cut off isn't sent as a change" with scenarios {
  with_tool(() => {
    expect run_on(two_codes, "{codes_header}101,234200\n102,48", codes_layout)
      == refusal(["new.csv:3: {cut_short}"])
  })
}
