// A row is one line, so stray quotes can't hide the rows between them.
import server/scenarios { read_file, write_file }
import ../main { refusal, run_on, run_tool, with_tool }
import ./inputs { yard, yard_layout }

const several_lines = "the row runs over several lines, so remove its stray quotes or line breaks"

test "two ditto marks in either roster stop the run, and don't hide a tenant" with scenarios {
  name = each("old.csv", "new.csv")
  header = each("tenant,code,note,name", "tenant,code,name,note")
  with_tool(() => {
    write_file(name, "{header}\n1,1,x,Ann\n2,2,x,\"\n3,3,x,\"\n")
    expect run_tool() == refusal(["{name}:3: {several_lines}"])
    expect read_file("out") is none
  })
}

test "an address that's dittoed over three columns doesn't hide a tenant" with scenarios {
  (address, dittos) = ("1 Elm St,Troy,12180", `",","`)
  start = "tenant,code,unit,name,street,city,zip\n101,111111,A1,Ada,{address}\n"
  with_tool(() => {
    expect run_on(
      "{start}102,222222,A2,Ben,{dittos}\n103,333333,A3,Cy,{dittos}\n",
      "{start}102,222222,A2,Ben,{address}\n104,333333,A3,Cy,{address}\n",
      yard_layout,
    ) == refusal(["old.csv:3: {several_lines}"])
    expect read_file("out") is none
  })
}

test "two notes with one quote each don't lock out the tenants between them" with scenarios {
  joined = yard.replace(",x", `,"late, call first`).replace(",z", `,hasp is 3"`)
  with_tool(() => {
    expect run_on(yard, joined, yard_layout) == refusal(["new.csv:2: {several_lines}"])
    expect read_file("out") is none
  })
}
