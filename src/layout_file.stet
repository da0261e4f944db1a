// Reads a layout file. README.md describes its syntax.
import ./controller { Action }
import ./field { Alignment, Field, is_printable_ascii }
import ./layout {
  Layout, Length, LineEnding, Markers, Settings, Statuses, Units, Verdict, max_length,
}
import ./layout_rules {
  is_ignored, is_keys_line, is_layout_in, is_line_for, is_shortest_line, is_status_line,
  is_units_line, is_verdict_line, spelled, value_after,
}
import ./mistake { Mistake }

// What the lines so far have said. The defaults are left to `Settings`.
type Draft {
  length: Length? = none,
  line_ending: LineEnding? = none,
  markers: Map<Action, Text> = Map(),
  fields: List<Field> = [],
  keys: Text? = none,
  shortest: Size? = none,
  units: Units? = none,
  status_column: Text? = none,
  verdicts: Map<List<u8>, Verdict> = Map(),
}

// The draft holds what this line says.
spec fn Draft.has_read(self, line: [u8]) -> Bool {
  words = line.word_list()
  match words {
    ["length", number] => @length is some(length) and number.parse_digits(10) == length
    ["ending", name] => @line_ending is some(ending) and ending.name.bytes == name
    ["keys", word] => @keys is some(keys) and keys.bytes == word
    ["shortest", number] => @shortest is some(size) and number.parse_digits(10) == size
    ["units", ..] => @units is some(units) and is_units_line(words, units)
    ["status", ..] => @status_column is some(column) and is_status_line(line, column)
    ["allow", ..] => @verdicts.get(value_after("allow", line)) == :allow
    ["deny", ..] => @verdicts.get(value_after("deny", line)) == :deny
    ["marker", "add", marker] => @markers.get(:add) is some(text) and text.bytes == spelled(marker)
    ["marker", "change", marker] =>
      @markers.get(:change) is some(text) and text.bytes == spelled(marker)
    ["marker", "remove", marker] =>
      @markers.get(:remove) is some(text) and text.bytes == spelled(marker)
    else => any field in @fields { is_line_for(words, field) }
  }
}

// Each field and optional setting was in the earlier draft, or is from this line.
spec fn Draft.adds_only(self, line: [u8], earlier: Draft) -> Bool {
  words = line.word_list()
  (every field in @fields { earlier.fields.has(field) or is_line_for(words, field) })
    and (@keys == earlier.keys or is_keys_line(words))
    and (@shortest == earlier.shortest or is_shortest_line(words))
    and (if @units is some(units) { units == earlier.units or is_units_line(words, units) })
    and (if @status_column is some(column) {
      column == earlier.status_column or is_status_line(line, column)
    })
    and every status, verdict in @verdicts {
      earlier.verdicts.get(status) == verdict or is_verdict_line(line, status, verdict)
    }
}

type BadLine { message: Text }

fn refuse(message: Str) -> never { fail BadLine { message } }

fn refuse_with_example(example: Str) -> never { refuse("expected a line such as: {example}") }

// A space can't be a word, so it's spelled out.
fn literal(word: Str) -> Str {
  if word == "space" { " " } else { word }
}

fn parse_number(word: Str, limit: u32) -> Size {
  claim if succeeds { 1 <= result <= limit }

  if word.parse_digits(10) is some(number) and 1 <= number <= limit { return Size(number) }
  refuse("expected a number from 1 to {limit}, but found \"{word}\"")
}

fn parse_column(word: Str) -> Size { parse_number(word, u32.max_value()) }

fn parse_field(name: Str, columns: Str, side: Str, padding: Str) -> Field {
  // Every byte that isn't UTF-8 is read as this character, so the name could match the wrong
  // column.
  if name.contains("\u{fffd}") {
    refuse("the field's name isn't UTF-8, so save the layout and rosters as that")
  }

  (from, through) = columns.cut('-')
  first = parse_column(from)
  last = parse_column(through else from)
  if last < first { refuse("the columns {columns} run backward") }
  alignment = Alignment.from_name(side) else refuse("expected left or right, but found \"{side}\"")
  pad = literal(padding)
  if pad.size != 1 or not is_printable_ascii(pad) {
    refuse("the padding has to be one printable ASCII character, or the word space")
  }

  Field { name: name.lower_ascii(), start: first - 1, end: last, alignment, pad: pad[0] }
}

// A status or its column's name may have spaces in it, so it's all the rest of the line.
fn parse_value(word: Str, line: Str) -> Text {
  claim if succeeds { result.bytes == value_after(word, line) }

  value = line.trim().trim_prefix(word).trim()
  if value.is_empty() { refuse("expected a value after {word}") }
  if not is_printable_ascii(value) { refuse("the value after {word} has to be printable ASCII") }

  value.lower_ascii()
}

fn Draft.read_length(edit self, words: [Str]) {
  [_, number] = words else refuse_with_example("length 40")
  if @length is not none { refuse("the length is given twice") }
  @length = parse_number(number, max_length)
}

fn Draft.read_ending(edit self, words: [Str]) {
  [_, name] = words else refuse_with_example("ending crlf")
  if @line_ending is not none { refuse("the ending is given twice") }
  @line_ending =
    LineEnding.from_name(name) else refuse("expected crlf, lf, cr or nothing, but found \"{name}\"")
}

fn Draft.read_marker(edit self, words: [Str]) {
  [_, name, marker] = words else refuse_with_example("marker add A")
  action =
    Action.from_name(name) else refuse("expected add, change or remove, but found \"{name}\"")
  if @markers.has(action) { refuse("the marker for {name} is given twice") }
  @markers[action] = literal(marker)
}

fn Draft.read_field(edit self, words: [Str]) {
  [_, name, columns, side, padding] = words else refuse_with_example("field code 8-13 right 0")
  @fields.push(parse_field(name, columns, side, padding))
}

fn Draft.read_keys(edit self, words: [Str]) {
  [_, keys] = words else refuse_with_example("keys 0123456789ABCD")
  if @keys is not none { refuse("the keys are given twice") }
  if not is_printable_ascii(keys) { refuse("the keys have to be printable ASCII") }
  @keys = keys
}

// The code's field may be on a later line, so the range is left to `Layout.new`.
fn Draft.read_shortest(edit self, words: [Str]) {
  [_, word] = words else refuse_with_example("shortest 4")
  if @shortest is not none { refuse("the shortest code is given twice") }
  if word.parse_digits(10) is some(number) and Size.of(number) is some(size) {
    @shortest = size
  } else {
    refuse("expected a number from 1 to the code field's width, but found \"{word}\"")
  }
}

fn Draft.read_units(edit self, words: [Str]) {
  units: Units = match words {
    [_] => :all_alike
    [_, name] => :differing_in(name.lower_ascii())
    else => refuse_with_example("units unit")
  }

  if @units is not none { refuse("the units are given twice") }
  @units = units
}

fn Draft.read_status_column(edit self, line: Str) {
  if @status_column is not none { refuse("the status column is given twice") }
  @status_column = parse_value("status", line)
}

fn Draft.read_verdict(edit self, line: Str, verdict: Verdict) {
  status = parse_value(verdict.name, line)
  if @verdicts.get(status.bytes) is some(earlier) and earlier != verdict {
    refuse("\"{status}\" is both allowed and denied")
  }

  @verdicts[status.bytes] = verdict
}

fn Draft.read_line(edit self, line: Str) {
  claim if succeeds { @has_read(line) }
  claim if succeeds { @adds_only(line, old self) }
  claim every other: List<u8> {
    if succeeds and (old self).has_read(other) { @has_read(other) }
  }

  words = line.words().list()
  match words {
    ["length", ..] => @read_length(words)
    ["ending", ..] => @read_ending(words)
    ["marker", ..] => @read_marker(words)
    ["field", ..] => @read_field(words)
    ["keys", ..] => @read_keys(words)
    ["shortest", ..] => @read_shortest(words)
    ["units", ..] => @read_units(words)
    ["status", ..] => @read_status_column(line)
    ["allow", ..] => @read_verdict(line, :allow)
    ["deny", ..] => @read_verdict(line, :deny)
    else => refuse(
      "expected a line that starts with length, ending, marker, field or keys, or with shortest, units, status, allow or deny"
    )
  }
}

fn missing(setting: Str) -> never {
  fail Mistake { line: none, message: "there's no \"{setting}\" line" }
}

fn Draft.marker(self, action: Action) -> List<u8> {
  marker = @markers.get(action) else missing("marker {action.name}")
  copy marker.bytes
}

fn Draft.statuses(self) -> Statuses? {
  if @status_column is none and @verdicts.is_empty() { return none }
  column = @status_column else missing("status")
  for verdict in Verdict.all {
    if not @verdicts.any((_, given) => given == verdict) { missing(verdict.name) }
  }

  Statuses { column, verdicts: @verdicts }
}

fn Draft.finish(self) -> Layout {
  length = @length else missing("length")
  line_ending = @line_ending else missing("ending")
  markers = Markers { add: @marker(:add), change: @marker(:change), remove: @marker(:remove) }
  var settings = Settings { length, line_ending, markers, all_fields: @fields }
  if @keys is some(keys) { settings.keys = keys }
  if @shortest is some(shortest) { settings.shortest = shortest }
  if @units is some(units) { settings.units = units }
  settings.statuses = @statuses()
  Layout(settings) catch flaw { fail Mistake { line: none, message: "{flaw}" } }
}

pub fn parse(text: Str) -> Layout {
  claim if succeeds { is_layout_in(result, text.lines()) }

  var draft = Draft {}
  lines = text.lines()
  for index, line in lines {
    invariant every done in lines[..index] { is_ignored(done) or draft.has_read(done) }
    invariant every field in draft.fields {
      any done in lines[..index] {
        not is_ignored(done) and is_line_for(done.word_list(), field)
      }
    }

    invariant draft.keys is none
      or any done in lines[..index] { not is_ignored(done) and is_keys_line(done.word_list()) }
    invariant draft.shortest is none
      or any done in lines[..index] { not is_ignored(done) and is_shortest_line(done.word_list()) }
    invariant if draft.units is some(units) {
      any done in lines[..index] {
        not is_ignored(done) and is_units_line(done.word_list(), units)
      }
    }

    invariant if draft.status_column is some(column) {
      any done in lines[..index] { not is_ignored(done) and is_status_line(done, column) }
    }

    invariant every status, verdict in draft.verdicts {
      any done in lines[..index] {
        not is_ignored(done) and is_verdict_line(done, status, verdict)
      }
    }

    if line.is_blank() or line.trim().starts_with("#") { continue }
    draft.read_line(line) catch bad { fail Mistake { line: index + 1, message: bad.message } }
  }

  draft.finish()
}
