// Reads a layout file. README.md describes its syntax.
import ./controller { Action }
import ./field { Alignment, Field }
import ./layout { Layout, LineEnding, Markers }
import ./mistake { Mistake }

// What the lines so far have said. A setting has no default, since a wrong guess would go unnoticed
// until it reached the controller.
type Draft {
  length: Size? = none,
  line_ending: LineEnding? = none,
  markers: Map<Action, Text> = Map(),
  fields: List<Field> = [],
}

type BadLine { message: Text }

fn refuse(message: Str) -> never { fail BadLine { message } }

// A space can't be a word, so it's spelled out.
fn literal(word: Str) -> Str {
  if word == "space" { " " } else { word }
}

fn parse_column(word: Str) -> Size {
  if word.parse_digits(10) is some(number) and 1 <= number <= u32.max_value() {
    return Size(number)
  }

  refuse("expected a number from 1 to {u32.max_value()}, but found \"{word}\"")
}

fn parse_field(name: Str, columns: Str, side: Str, padding: Str) -> Field {
  (from, through) = columns.cut('-')
  first = parse_column(from)
  last = parse_column(through else from)
  if last < first { refuse("the columns {columns} run backward") }
  alignment = Alignment.from_name(side) else refuse("expected left or right, but found \"{side}\"")
  pad = literal(padding)
  if pad.size != 1 or pad[0] is not ' '..='~' {
    refuse("the padding has to be one printable ASCII character, or the word space")
  }

  Field { name: name.lower_ascii(), start: first - 1, end: last, alignment, pad: pad[0] }
}

fn Draft.read_line(edit self, line: Str) {
  match line.words().list() {
    ["length", number] => {
      if @length is not none { refuse("the length is given twice") }
      @length = parse_column(number)
    }
    ["ending", name] => {
      if @line_ending is not none { refuse("the ending is given twice") }
      @line_ending = LineEnding.from_name(name)
        else refuse("expected crlf, lf, cr or nothing, but found \"{name}\"")
    }
    ["marker", name, marker] => {
      action =
        Action.from_name(name) else refuse("expected add, change or remove, but found \"{name}\"")
      if @markers.has(action) { refuse("the marker for {name} is given twice") }
      @markers[action] = literal(marker)
    }
    ["field", name, columns, side, padding] =>
      @fields.push(parse_field(name, columns, side, padding))
    ["length", ..] => refuse("expected a line such as: length 40")
    ["ending", ..] => refuse("expected a line such as: ending crlf")
    ["marker", ..] => refuse("expected a line such as: marker add A")
    ["field", ..] => refuse("expected a line such as: field code 8-13 right 0")
    else => refuse("expected a line that starts with length, ending, marker or field")
  }
}

fn missing(setting: Str) -> never {
  fail Mistake { line: none, message: "there's no \"{setting}\" line" }
}

fn Draft.marker(self, action: Action) -> List<u8> {
  marker = @markers.get(action) else missing("marker {action.name}")
  copy marker.bytes
}

fn Draft.finish(self) -> Layout {
  length = @length else missing("length")
  line_ending = @line_ending else missing("ending")
  markers = Markers { add: @marker(:add), change: @marker(:change), remove: @marker(:remove) }
  Layout(length, line_ending, markers, @fields) catch flaw {
    fail Mistake { line: none, message: "{flaw}" }
  }
}

pub fn parse(text: Str) -> Layout {
  var draft = Draft {}
  for index, line in text.lines() {
    if line.is_blank() or line.trim().starts_with("#") { continue }
    draft.read_line(line) catch bad { fail Mistake { line: index + 1, message: bad.message } }
  }

  draft.finish()
}
