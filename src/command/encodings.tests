// Bytes that aren't UTF-8 never reach a record, or match a field to the wrong column.
import random
import server/scenarios { read_file, write_file }
import ../main { refusal, run_on, run_tool, with_tool }
import ../samples { layout_text }

test "an accent in an older encoding matters only in a column that's used" with scenarios {
  accent: [u8] = [0xe9]
  with_tool(() => {
    write_file("new.csv", concat(["tenant,code,name,note\n1,11,Jos", accent, ",\n"]))
    expect run_tool() == refusal(["new.csv:2: the name has a character that isn't printable ASCII"])
    write_file("new.csv", concat(["tenant,code,name,note\n1,11,Ann,caf", accent, "\n"]))
    expect run_tool("--leavers 3").exit_code == 0
    expect read_file("out") == "D002 0022 Bo....\nD003 0033 Cy....\nD004 0044 Di....\n"
  })
}

test "headings in an older encoding aren't mistaken for each other" with scenarios {
  headings: [u8] = [0xc8, 0xec, 0xff, ',', 0xc4, 0xee, 0xec]  // Two words in Windows-1251.
  with_tool(() => {
    write_file("new.csv", concat(["tenant,code,name,", headings, "\n1,11,Ann,a,b\n"]))
    expect run_tool("--leavers 3").exit_code == 0
    expect read_file("out") == "D002 0022 Bo....\nD003 0033 Cy....\nD004 0044 Di....\n"
  })
}

fn layout_with_field(name: [u8]) -> List<u8> {
  layout_text.bytes.replace("field name", concat(["field ", name]))
}

test "a field's name in an older encoding stops the run" with scenarios {
  // These are "name" and "house" in Russian, in Windows-1251.
  layout = layout_with_field([0xc8, 0xec, 0xff])
  header = concat(["tenant,code,", [0xc4, 0xee, 0xec], "\n"])
  with_tool(() => {
    expect run_on(header, concat([header, "1,11,Ann\n"]), layout, "--empty-old") == refusal([
      "layout:11: the field's name isn't UTF-8, so save the layout and rosters as that",
    ])
    expect read_file("out") is none
  })
}

// Spells a name of one or two letters, each in ASCII, UTF-8 or Windows-1252.
fn random_name(edit rng: random.Rng) -> List<u8> {
  letters: List<List<u8>> = [['a'], ['A'], [0xc3, 0xa9], [0xc3, 0xa8], [0xe9], [0xe8]]
  List.filled_by(1 + rng.below(2), _ => copy letters[rng.below(letters.size)]).join([])
}

test "a field is filled only from a column of its own name" (seed: u64) with scenarios {
  var rng = random.new(seed)
  field_name = random_name(edit rng)
  heading = random_name(edit rng)
  is_match = field_name.utf8() is not none and field_name.equals_no_case_ascii(heading)
  layout = layout_with_field(field_name)
  header = concat(["tenant,code,", heading, "\n"])
  with_tool(() => {
    result = run_on(header, concat([header, "1,11,Ann\n"]), layout, "--empty-old")
    expect result.exit_code == if is_match { 0 } else { 1 }
  })
}
