// Reads a layout file. README.md describes its syntax.
import ./controller { Action }
import ./field { Alignment, Field, is_printable_ascii }
import ./layout {
  Layout, Length, LineEnding, Markers, Settings, Statuses, Units, Verdict, max_length,
}
import ./layout_rules {
  is_ignored, is_keys_line, is_layout_in, is_line_for, is_shortest_line, is_status_line,
  is_units_line, is_verdict_line, spelled, value_after,
}
import ./mistake { Mistake }

// What the lines so far have said. The defaults are left to `Settings`.
type Draft {
  length: Length? = none,
  line_ending: LineEnding? = none,
  markers: Map<Action, Text> = Map(),
  fields: List<Field> = [],
  keys: Text? = none,
  shortest: Size? = none,
  units: Units? = none,
  status_column: Text? = none,
  verdicts: Map<List<u8>, Verdict> = Map(),
}

// The draft holds what this line says.
spec fn Draft.has_read(self, line: [u8]) -> Bool {
  words = line.word_list()
  match words {
    ["length", number] => @length is some(length) and number.parse_digits(10) == length
    ["ending", name] => @line_ending is some(ending) and ending.name.bytes == name
    ["keys", word] => @keys is some(keys) and keys.bytes == word
    ["shortest", number] => @shortest is some(size) and number.parse_digits(10) == size
    ["units", ..] => @units is some(units) and is_units_line(words, units)
    ["status", ..] => @status_column is some(column) and is_status_line(line, column)
    ["allow", ..] => @verdicts.get(value_after("allow", line)) == :allow
    ["deny", ..] => @verdicts.get(value_after("deny", line)) == :deny
    ["marker", "add", marker] => @markers.get(:add) is some(text) and text.bytes == spelled(marker)
    ["marker", "change", marker] =>
      @markers.get(:change) is some(text) and text.bytes == spelled(marker)
    ["marker", "remove", marker] =>
      @markers.get(:remove) is some(text) and text.bytes == spelled(marker)
    else => any field in @fields { is_line_for(words, field) }
  }
}

type BadLine { message: Text }

fn refuse(message: Str) -> never { fail BadLine { message } }

// A space can't be a word, so it's spelled out.
fn literal(word: Str) -> Str {
  if word == "space" { " " } else { word }
}

fn parse_column(word: Str, limit: u32 = u32.max_value()) -> Size {
  claim if succeeds { 1 <= result <= limit }

  if word.parse_digits(10) is some(number) and 1 <= number <= limit { return Size(number) }
  refuse("expected a number from 1 to {limit}, but found \"{word}\"")
}

fn parse_field(name: Str, columns: Str, side: Str, padding: Str) -> Field {
  // Every byte that isn't UTF-8 is read as this character, so the name could match the wrong
  // column.
  if name.contains("\u{fffd}") {
    refuse("the field's name isn't UTF-8, so save the layout and rosters as that")
  }

  (from, through) = columns.cut('-')
  first = parse_column(from)
  last = parse_column(through else from)
  if last < first { refuse("the columns {columns} run backward") }
  alignment = Alignment.from_name(side) else refuse("expected left or right, but found \"{side}\"")
  pad = literal(padding)
  if pad.size != 1 or not is_printable_ascii(pad) {
    refuse("the padding has to be one printable ASCII character, or the word space")
  }

  Field { name: name.lower_ascii(), start: first - 1, end: last, alignment, pad: pad[0] }
}

// The code's field may be on a later line, so the range is left to `Layout.new`.
fn parse_shortest(word: Str) -> Size {
  if word.parse_digits(10) is some(number) and Size.of(number) is some(size) { return size }
  refuse("expected a number from 1 to the code field's width, but found \"{word}\"")
}

fn Draft.set_units(edit self, take units: Units) {
  if @units is not none { refuse("the units are given twice") }
  @units = units
}

// A status or its column's name may have spaces in it, so it's all the rest of the line.
fn parse_value(word: Str, line: Str) -> Text {
  claim if succeeds { result.bytes == value_after(word, line) }

  value = line.trim().trim_prefix(word).trim()
  if value.is_empty() { refuse("expected a value after {word}") }
  if not is_printable_ascii(value) { refuse("the value after {word} has to be printable ASCII") }

  value.lower_ascii()
}

fn Draft.add_status(edit self, status: Str, verdict: Verdict) {
  if @verdicts.get(status.bytes) is some(earlier) and earlier != verdict {
    refuse("\"{status}\" is both allowed and denied")
  }

  @verdicts[status.bytes] = verdict
}

fn Draft.read_line(edit self, line: Str) {
  claim if succeeds { @has_read(line) }
  claim every other: List<u8> {
    if succeeds and (old self).has_read(other) { @has_read(other) }
  }

  claim if succeeds {
    every field in @fields {
      (old @fields).has(field) or is_line_for(line.word_list(), field)
    }
  }

  claim if succeeds { @keys == old @keys or is_keys_line(line.word_list()) }
  claim if succeeds {
    @shortest == old @shortest or is_shortest_line(line.word_list())
  }

  claim if succeeds and @units is some(units) {
    units == old @units or is_units_line(line.word_list(), units)
  }

  claim if succeeds and @status_column is some(column) {
    column == old @status_column or is_status_line(line, column)
  }

  claim if succeeds {
    every status, verdict in @verdicts {
      (old @verdicts).get(status) == verdict or is_verdict_line(line, status, verdict)
    }
  }

  match line.words().list() {
    ["length", number] => {
      if @length is not none { refuse("the length is given twice") }
      @length = parse_column(number, max_length)
    }
    ["ending", name] => {
      if @line_ending is not none { refuse("the ending is given twice") }
      @line_ending = LineEnding.from_name(name)
        else refuse("expected crlf, lf, cr or nothing, but found \"{name}\"")
    }
    ["marker", name, marker] => {
      action =
        Action.from_name(name) else refuse("expected add, change or remove, but found \"{name}\"")
      if @markers.has(action) { refuse("the marker for {name} is given twice") }
      @markers[action] = literal(marker)
    }
    ["field", name, columns, side, padding] =>
      @fields.push(parse_field(name, columns, side, padding))
    ["keys", keys] => {
      if @keys is not none { refuse("the keys are given twice") }
      if not is_printable_ascii(keys) { refuse("the keys have to be printable ASCII") }

      @keys = keys
    }
    ["shortest", number] => {
      if @shortest is not none { refuse("the shortest code is given twice") }
      @shortest = parse_shortest(number)
    }
    ["units"] => @set_units(:all_alike)
    ["units", name] => @set_units(:differing_in(name.lower_ascii()))
    ["status", ..] => {
      if @status_column is not none { refuse("the status column is given twice") }
      @status_column = parse_value("status", line)
    }
    ["allow", ..] => @add_status(parse_value("allow", line), :allow)
    ["deny", ..] => @add_status(parse_value("deny", line), :deny)
    ["length", ..] => refuse("expected a line such as: length 40")
    ["ending", ..] => refuse("expected a line such as: ending crlf")
    ["marker", ..] => refuse("expected a line such as: marker add A")
    ["field", ..] => refuse("expected a line such as: field code 8-13 right 0")
    ["keys", ..] => refuse("expected a line such as: keys 0123456789ABCD")
    ["shortest", ..] => refuse("expected a line such as: shortest 4")
    ["units", ..] => refuse("expected a line such as: units unit")
    else => refuse(
      "expected a line that starts with length, ending, marker, field or keys, or with shortest, units, status, allow or deny"
    )
  }
}

fn missing(setting: Str) -> never {
  fail Mistake { line: none, message: "there's no \"{setting}\" line" }
}

fn Draft.marker(self, action: Action) -> List<u8> {
  marker = @markers.get(action) else missing("marker {action.name}")
  copy marker.bytes
}

fn Draft.statuses(self) -> Statuses? {
  if @status_column is none and @verdicts.is_empty() { return none }
  column = @status_column else missing("status")
  for verdict in Verdict.all {
    if not @verdicts.any((_, given) => given == verdict) { missing(verdict.name) }
  }

  Statuses { column, verdicts: @verdicts }
}

fn Draft.finish(self) -> Layout {
  length = @length else missing("length")
  line_ending = @line_ending else missing("ending")
  markers = Markers { add: @marker(:add), change: @marker(:change), remove: @marker(:remove) }
  var settings = Settings { length, line_ending, markers, all_fields: @fields }
  if @keys is some(keys) { settings.keys = keys }
  if @shortest is some(shortest) { settings.shortest = shortest }
  if @units is some(units) { settings.units = units }
  settings.statuses = @statuses()
  Layout(settings) catch flaw { fail Mistake { line: none, message: "{flaw}" } }
}

pub fn parse(text: Str) -> Layout {
  claim if succeeds { is_layout_in(result, text.lines()) }

  var draft = Draft {}
  lines = text.lines()
  for index, line in lines {
    invariant every done in lines[..index] { is_ignored(done) or draft.has_read(done) }
    invariant every field in draft.fields {
      any done in lines[..index] {
        not is_ignored(done) and is_line_for(done.word_list(), field)
      }
    }

    invariant draft.keys is none
      or any done in lines[..index] { not is_ignored(done) and is_keys_line(done.word_list()) }
    invariant draft.shortest is none
      or any done in lines[..index] { not is_ignored(done) and is_shortest_line(done.word_list()) }
    invariant if draft.units is some(units) {
      any done in lines[..index] {
        not is_ignored(done) and is_units_line(done.word_list(), units)
      }
    }

    invariant if draft.status_column is some(column) {
      any done in lines[..index] { not is_ignored(done) and is_status_line(done, column) }
    }

    invariant every status, verdict in draft.verdicts {
      any done in lines[..index] {
        not is_ignored(done) and is_verdict_line(done, status, verdict)
      }
    }

    if line.is_blank() or line.trim().starts_with("#") { continue }
    draft.read_line(line) catch bad { fail Mistake { line: index + 1, message: bad.message } }
  }

  draft.finish()
}
