// gate-update OLD NEW LAYOUT --out FILE [--leavers N] [--first ID] [--empty-old]
import cli
import io
import system
import ./empty_old
import ./layout { Layout }
import ./layout_file
import ./layout_rules { is_layout_in }
import ./leavers
import ./listing { Listing }
import ./mistake { Mistake }
import ./priority
import ./roster { Role }
import ./roster_file
import ./roster_rules { is_listing_in, is_valid_roster }
import ./summary
import ./update_file
import ./zero_bytes

const program = "gate-update"

// Compares two tenant rosters, and writes the records that take a gate controller from one to the
// other, in an order that never gives a keypad code to two tenants.
data Options {
  old_roster: cli.File,     // what the controller holds now, as CSV
  new_roster: cli.File,     // what it should hold, as CSV
  layout: cli.File,         // the shape of its records
  out: cli.File,            // where to write the update file
  leavers: leavers.Count?,  // exactly how many tenants are in OLD and not in NEW
  first: priority.Name?,    // the one tenant whose record should go first
  empty_old: Bool,          // OLD has no tenants, as for a first load
}

Options is cli.Cli {
  old_roster as "OLD",
  new_roster as "NEW",
  layout as "LAYOUT",
  out as "-o --out FILE",
  leavers as "--leavers N",
  first as "--first ID"
}

type Failure = refused(name: Text, mistakes: List<Mistake>) | unusable(Text) | unwritten(Text)

spec fn is_layout_from(layout: Layout, file: cli.File) -> Bool {
  any io.read(path, _) returned bytes {
    path == file.path() and is_layout_in(layout, bytes.utf8_lossy().lines())
  }
}

spec fn is_roster_from(listing: Listing, file: cli.File, layout: Layout, role: Role) -> Bool {
  any io.read(path, _) returned bytes {
    path == file.path()
      and is_valid_roster(bytes.utf8_lossy(), layout, role)
      and is_listing_in(listing, bytes.utf8_lossy(), layout)
  }
}

spec fn is_known_to_differ(input: cli.File, out: Path) -> Bool {
  any io.is_same_file(first, second) returned is_same {
    first == input.path() and second == out and not is_same
  }
}

spec fn is_path_of_new(path: Path) -> Bool {
  last cli.read<Options> returned options and path == options.new_roster.path()
}

// Nothing is written but by `save`, which is called at most once.
claim never uses files except [files.read, save]
claim before save(_, _) { not save called }

// The file goes to --out, which is none of the inputs.
claim before save(out, _) {
  every cli.read<Options> returned options {
    out == options.out.path()
      and is_known_to_differ(options.old_roster, out)
      and is_known_to_differ(options.new_roster, out)
      and is_known_to_differ(options.layout, out)
  }
}

// Nothing is saved once a zero byte has been read.
claim before save(_, _) {
  not any io.read(_, _) returned bytes { bytes.has(0) }
}

// What's saved is a finished update file. So the claims below, about every update file that's made,
// cover the one that's saved.
claim before save(_, bytes) {
  any update_file.between(_, _, _, _) returned file { bytes == file.bytes }
}

// It leads from the roster in OLD to the one in NEW, and has the layout in LAYOUT.
claim before update_file.between(before, after, layout, _) {
  last cli.read<Options> returned options
    and is_layout_from(layout, options.layout)
    and is_roster_from(before, options.old_roster, layout, :old_roster)
    and is_roster_from(after, options.new_roster, layout, :new_roster)
}

// The controller is taken to have no tenants just when --empty-old says so.
claim before update_file.between(before, _, _, _) {
  last cli.read<Options> returned options and (before.ids.size == 0) == options.empty_old
}

// No more tenants leave than the rule allows, or else just as many as --leavers says.
claim before update_file.between(before, after, _, _) {
  last cli.read<Options> returned options and leavers.are_allowed(before, after, options.leavers)
}

// The tenant who's put first is the one that --first names, and is in one of the rosters. Without
// the option, nobody is.
claim before update_file.between(before, after, layout, first) {
  last cli.read<Options> returned options
    and priority.is_named(first, options.first, layout.id_field, before, after)
}

// No record adds or changes a tenant who has a denied row in NEW, and after the last the controller
// holds none of them.
claim before save(_, _) {
  every update_file.between(before, _, layout, _) returned file {
    any io.read(path, _) returned bytes {
      is_path_of_new(path)
        and update_file.keeps_denied_out(file.updates, before, bytes.utf8_lossy(), layout)
    }
  }
}

// No add or change carries a code that's off the keypad or too short, or an id that starts with #.
claim before save(_, _) {
  every update_file.between(_, _, layout, _) returned file {
    any io.read(path, _) returned bytes {
      is_path_of_new(path) and update_file.are_fit_to_send(file.updates, bytes.utf8_lossy(), layout)
    }
  }
}

fn refuse(file: cli.File, take mistakes: List<Mistake>) -> never {
  fail Failure.refused("{file.path()}", mistakes)
}

// Spreadsheets often save in an older encoding than UTF-8. That does no harm, since only ASCII can
// go in a record, and a field's name has to be UTF-8. Other bytes are either refused with their
// line, or in a comment or a column that isn't used.
fn read_text(file: cli.File) -> Text {
  bytes = io.read(file.path()) catch e { fail Failure.unusable("{e.unquoted()}") }
  zero_bytes.check(bytes) catch mistake { refuse(file, [mistake]) }
  bytes.utf8_lossy()
}

fn read_layout(file: cli.File) -> Layout {
  text = read_text(file)
  layout_file.parse(text) catch mistake { refuse(file, [mistake]) }
}

fn read_roster(file: cli.File, layout: Layout, role: Role) -> Listing {
  claim if succeeds { layout.describes_all(result.admitted) }

  text = read_text(file)
  roster_file.parse(text, layout, role) catch mistakes { refuse(file, mistakes.all) }
}

// cli keeps an option's last value, and can only reject repeats of all the options or of none.
fn check_first_is_not_repeated() {
  var count = 0
  for argument in Env.args() {
    if argument == "--" { break }
    if argument.cut('=').0 == "--first" { count += 1 }
  }

  if count > 1 { fail Failure.unusable("--first can only be given once") }
}

fn check_out_is_not_an_input(options: Options) {
  for input in [options.old_roster, options.new_roster, options.layout] {
    is_same = io.is_same_file(input.path(), options.out.path()) catch e {
      fail Failure.unusable("{e.unquoted()}")
    }

    if is_same {
      fail Failure.unusable("--out would overwrite {input.path()}")
    }
  }
}

// This replaces the file in one step, since half of one could leave a tenant locked out.
fn save(out: Path, bytes: [u8]) {
  claim before io.save(path, written, is_durable) {
    path == out and written == bytes and is_durable and not io.save called
  }

  claim if succeeds { io.save returned _ }
  claim never uses files except [io.save]

  io.save(out, bytes) catch e { fail Failure.unwritten("{e.unquoted()}") }
}

fn run(options: Options) {
  check_first_is_not_repeated()
  check_out_is_not_an_input(options)
  layout = read_layout(options.layout)
  before = read_roster(options.old_roster, layout, :old_roster)
  after = read_roster(options.new_roster, layout, :new_roster)
  empty_old.check(before, options.empty_old) catch mistake { refuse(options.old_roster, [mistake]) }
  leavers.check(before, after, options.leavers) catch mistakes {
    refuse(options.new_roster, mistakes.all)
  }

  first = priority.find(options.first, layout.id_field, before, after) catch mistake {
    fail Failure.refused("--first", [mistake])
  }

  file = update_file.between(before, after, layout, first)
  save(options.out.path(), file.bytes)
  for line in summary.lines(file.updates, before, after, first) { tell(line) }
}

fn tell(message: Str) { io.print_error("{program}: {system.unquoted_line(message)}") }

// Tells the user what went wrong, and returns the exit code.
fn report(failure: Failure) -> u8 {
  match failure {
    :refused(name, mistakes) => {
      for mistake in mistakes {
        place = if mistake.line is some(line) { "{name}:{line}" } else { name }
        tell("{place}: {mistake.message}")
      }

      tell("nothing was written")
      1
    }
    :unusable(message) => {
      tell(message)
      2
    }
    :unwritten(message) => {
      tell("couldn't write {message}")
      3
    }
  }
}

fn main() -> u8 {
  // Given a valid command line, the exit code says what became of the file.
  claim if cli.read<Options> returned _ {
    (result == 0) == save returned _ and (result == 1 or result == 2) == not save called
  }

  options = cli.read<Options>(program) catch e { return cli.report(e) }
  run(options) catch failure { return report(failure) }
  0
}
