// gate-update OLD NEW LAYOUT --out FILE
import cli
import io
import system
import ./layout { Layout }
import ./layout_file
import ./mistake { Mistake }
import ./roster { Roster }
import ./roster_file
import ./summary
import ./update_file

const program = "gate-update"

// Compares two tenant rosters, and writes the records that take a gate controller from one to the
// other, in an order that never gives a keypad code to two tenants.
data Options {
  old_roster: cli.File,  // what the controller holds now, as CSV
  new_roster: cli.File,  // what it should hold, as CSV
  layout: cli.File,      // the shape of its records
  out: cli.File,         // where to write the update file
}

Options is cli.Cli {
  old_roster as "OLD", new_roster as "NEW", layout as "LAYOUT", out as "-o --out FILE"
}

type Failure = refused(name: Text, mistakes: List<Mistake>) | unusable(Text) | unwritten(Text)

// All that's ever written is the finished update file, once.
claim before save(_, bytes) {
  not save called and any update_file.between(_, _, _) returned file { bytes == file.bytes }
}

claim never uses files except [files.read, save]

// Spreadsheets often save in an older encoding than UTF-8. That does no harm, since only ASCII can
// go in a record: anything else is either refused with its line, or in a column that isn't used.
fn read_text(file: cli.File) -> Text {
  bytes = io.read(file.path()) catch e { fail Failure.unusable("{e.unquoted()}") }
  bytes.utf8_lossy()
}

fn read_layout(file: cli.File) -> Layout {
  text = read_text(file)
  layout_file.parse(text) catch mistake { fail Failure.refused("{file.path()}", [mistake]) }
}

fn read_roster(file: cli.File, layout: Layout) -> Roster {
  claim if succeeds { layout.describes_all(result) }

  text = read_text(file)
  roster_file.parse(text, layout) catch mistakes {
    fail Failure.refused("{file.path()}", mistakes.all)
  }
}

fn check_out_is_not_an_input(options: Options) {
  for input in [options.old_roster, options.new_roster, options.layout] {
    is_same = io.is_same_file(input.path(), options.out.path()) catch e {
      fail Failure.unusable("{e.unquoted()}")
    }

    if is_same {
      fail Failure.unusable("--out would overwrite {input.path()}")
    }
  }
}

// This replaces the file in one step, since half of one could leave a tenant locked out.
fn save(out: Path, bytes: [u8]) {
  claim before io.save(_, written, _) { written == bytes and not io.save called }
  claim if succeeds { io.save returned _ }
  claim never uses files except [io.save]

  io.save(out, bytes) catch e { fail Failure.unwritten("{e.unquoted()}") }
}

fn run(options: Options) {
  check_out_is_not_an_input(options)
  layout = read_layout(options.layout)
  before = read_roster(options.old_roster, layout)
  after = read_roster(options.new_roster, layout)
  file = update_file.between(before, after, layout)
  save(options.out.path(), file.bytes)
  for line in summary.lines(file.updates, after) { tell(line) }
}

fn tell(message: Str) { io.print_error("{program}: {system.unquoted_line(message)}") }

// Tells the user what went wrong, and returns the exit code.
fn report(failure: Failure) -> u8 {
  match failure {
    :refused(name, mistakes) => {
      for mistake in mistakes {
        place = if mistake.line is some(line) { "{name}:{line}" } else { name }
        tell("{place}: {mistake.message}")
      }

      tell("nothing was written")
      1
    }
    :unusable(message) => {
      tell(message)
      2
    }
    :unwritten(message) => {
      tell("couldn't write {message}")
      3
    }
  }
}

fn main() -> u8 {
  options = cli.read<Options>(program) catch e { return cli.report(e) }
  run(options) catch failure { return report(failure) }
  0
}
