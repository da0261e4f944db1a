// A zero byte in any input stops the run.
import random
import server/scenarios { read_file }
import ../main { refusal, run_on, with_tool }
import ../samples { status_lines }
import ./inputs { layout_with, new_export, next_yard, old_export, yard, yard_layout }

const zero_byte = "the file has a zero byte, so it's damaged or has to be saved as UTF-8"

test "zero bytes in place of a row don't hide its tenant" with scenarios {
  with_tool(() => {
    expect run_on(
      yard.replace("\n103,333333,A3,Cy,z\n", "\u{0}".repeat(20)),
      next_yard,
      yard_layout,
    ) == refusal(["old.csv:3: {zero_byte}"])
    expect read_file("out") is none
  })
}

test "zero bytes after a layout's comment don't hide its status lines" with scenarios {
  settings = "length 19\n# Who gets in:" + "\u{0}".repeat(status_lines.size)
  with_tool(() => {
    expect run_on(old_export, new_export, layout_with(settings))
      == refusal(["layout:2: {zero_byte}"])
    expect read_file("out") is none
  })
}

// The zero bytes may come after a bad line, a byte that isn't UTF-8 or a cell of two lines.
test "zero bytes anywhere get one message, with the first one's line" (seed: u64) with scenarios {
  var rng = random.new(seed)
  damaged = rng.below(3)
  name = ["old.csv", "new.csv", "layout"][damaged]
  whole = if name == "layout" { yard_layout.bytes } else { yard.bytes }
  var bytes = copy whole
  if rng.below(3) == 0 { bytes = concat(["\"a\nb\",", [0xe9], "\n", whole]) }
  start = rng.below(bytes.size)
  for at in start..bytes.size {
    if at == start or rng.below(2) == 0 { bytes[at] = 0 }
  }

  line = bytes[..start].split('\n').count()
  var files = [copy yard.bytes, copy next_yard.bytes, copy yard_layout.bytes]
  files[damaged] = bytes
  with_tool(() => {
    expect run_on(files[0], files[1], files[2]) == refusal(["{name}:{line}: {zero_byte}"])
    expect read_file("out") is none
  })
}
