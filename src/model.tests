// Makes random layouts and rosters as text, and works out what the command should make of them.
// It's written from README.md and NOTES.md, and uses none of the program's code.
import random { Rng }

data Column { name: Text, start: Size, width: Size, is_left: Bool, pad: Text }

fn Column.padded(self, value: Str) -> Text {
  padding = @pad.repeat(@width - value.size)
  if @is_left { "{value}{padding}" } else { "{padding}{value}" }
}

fn Column.cell_in(self, record: Str) -> Text { record[@start..@start + @width] }

pub type Format { columns: List<Column>, length: Size, ending: (Text, Text), keys: Text? }

fn pick(edit rng: Rng, choices: [Str]) -> Text { choices[rng.below(choices.size)] }

pub fn random_format(edit rng: Rng) -> Format {
  var names: List<Text> = ["action", "tenant", "code", "name"], columns = List<Column>(), end = 0
  rng.shuffle(edit names)
  for name in names {
    start = end + rng.below(2)
    width = 3 + rng.below(3)
    pad = pick(edit rng, ["0", " ", "*"])
    columns.push(Column { name, start, width, is_left: rng.below(2) == 0, pad })
    end = start + width
  }

  rng.shuffle(edit columns)
  endings: List<(Text, Text)> = [("crlf", "\r\n"), ("lf", "\n"), ("cr", "\r"), ("nothing", "")]
  keys: Text? = if rng.below(2) == 0 { none } else { "123456789A" }
  Format { columns, length: end + rng.below(3), ending: endings[rng.below(4)], keys }
}

pub fn Format.text(self) -> Text {
  var text = "marker remove DEL\nending {@ending.0}\nmarker add A\n"
  for column in @columns {
    side = if column.is_left { "left" } else { "right" }
    pad = if column.pad == " " { "space" } else { column.pad }
    text.add("field {column.name} {column.start + 1}-{column.start + column.width} {side} {pad}\n")
  }

  if @keys is some(keys) { text.add("keys {keys}\n") }
  text + "length {@length}\nmarker change CH\n"
}

fn Format.column(self, name: Str) -> Column {
  @columns.first_where(column => column.name == name) else panic("every format has that field")
}

fn Format.record(self, values: Map<Text, Text>) -> Text {
  var record = " ".repeat(@length)
  for column in @columns {
    cell = column.padded(values[column.name])
    record = "{record[..column.start]}{cell}{record[column.start + column.width..]}"
  }

  record
}

// `complaints` are the messages that the file should get, each after its line.
pub type RosterFile {
  pub readonly text: Text,
  pub readonly complaints: List<Text> = [],
  is_new: Bool,
  tenants: List<Map<Text, Text>> = [],
  first_lines: Map<(Text, Text), Int> = Map(),
}

// Returns what's wrong with a row that has all its cells, and remembers its tenant and code.
fn RosterFile.judge(edit self, values: Map<Text, Text>, line: Int, format: Format) -> Text? {
  var blank = List<Text>(), wide = List<Text>(), repeated = List<Text>()
  for column in format.columns {
    size = values[column.name].size
    if size == 0 and column.name is "tenant" | "code" { blank.push("the {column.name} is blank") }
    if size > column.width {
      wide.push(
        "the {column.name} has {size} characters, but its field has room for {column.width}"
      )
    }
  }

  for column in [format.column("tenant"), format.column("code")] {
    if not (1 <= values[column.name].size <= column.width) { continue }
    first = copy @first_lines.get_or_insert((column.name, column.padded(values[column.name])), line)
    if first != line {
      repeated.push("the {column.name} is the same as on line {first}")
    }
  }

  (blank + wide + repeated).first()
}

fn RosterFile.add_row(
  edit self,
  edit rng: Rng,
  values: Map<Text, Text>,
  header: [Text],
  format: Format,
  is_careless: Bool,
  is_last: Bool,
) {
  line = @text.count("\n") + 1
  var cells = List<Text>()
  for name in header {
    value = values[name]
    cells.push(
      if value.has(',') or value.has('\n') {
        "\"{value}\""
      } else {
        pick(edit rng, [value, " {value} ", "\"{value}\""])
      }
    )
  }

  ending = if is_last and rng.below(3) == 0 {
    pick(edit rng, ["", "", "\n  ", "\n,"])
  } else {
    pick(edit rng, ["\n", "\r\n", "\n\n", "\n  \n", "\n,\n"])
  }

  var damage = List<Text>()
  keys = format.keys else "0123456789"
  if @is_new and values["code"].chars.any(char => not keys.chars.has(char)) {
    damage.push("the code has a character that isn't on the keypad")
  }

  if ending == "" and header.last() != "note" {
    damage.push("the file may be cut short, so end it with a line break if it's whole")
  }

  complaint: Text? = match if is_careless { rng.below(12) } else { -1 } {
    0 => {
      cells.push("more")
      "a row has a different number of cells than the header"
    }
    1 => {
      cells = ["5\" pipe"]
      "an unquoted cell contains a quote"
    }
    else => @judge(values, line, format)
      else if damage.is_empty() { none } else { some(damage.join(", and ")) }
  }

  if complaint is some(message) { @complaints.push("{line}: {message}") }
  @tenants.push(values)
  @text.add(cells.join(",") + ending)
}

// Deals six codes to some of six tenants. One roster in three is careless, and may have bad rows.
pub fn random_roster(edit rng: Rng, format: Format, is_new: Bool) -> RosterFile {
  var header: List<Text> = ["tenant", "code", "name", "note"]
  var ids = "123456".char_list(), codes = "123456".char_list()
  rng.shuffle(edit header)
  rng.shuffle(edit ids)
  rng.shuffle(edit codes)
  is_careless = rng.below(3) == 0
  var file = RosterFile {
    text: pick(edit rng, ["", "\u{feff}", ",\n"]) + header.join(",") + "\n",
    is_new,
  }

  for at, id in ids {
    if rng.below(6) == 0 { continue }
    var values = Map<Text, Text>()
    values["action"] = ""
    values["tenant"] = "{id}"
    values["code"] = "9{codes[at]}"
    values["name"] = pick(edit rng, ["", "Al", "B,o"])
    values["note"] = pick(edit rng, ["ok", "café", "two\nlines"])
    if is_careless and rng.below(2) == 0 {
      name = pick(edit rng, ["tenant", "code", "name"])
      values[name] = pick(edit rng, ["", "1", "01", "10", "91", "091", "910", "9876", "987654"])
    }

    if rng.below(24) == 0 {
      values["code"] = pick(edit rng, ["A", "a", "#", "0"]) + "{codes[at]}"
    }

    file.add_row(edit rng, values, header, format, is_careless, is_last: at == ids.size - 1)
  }

  file
}

// Returns the padded ids that are in `before` and not in `after`.
pub fn Format.leavers(self, before: RosterFile, after: RosterFile) -> List<Text> {
  column = @column("tenant")
  staying = after.tenants.map(values => column.padded(values["tenant"]))
  before.tenants.map(values => column.padded(values["tenant"])).filter(id => not staying.has(id))
}

// Returns what the command says if these are too many to leave without --leavers.
pub fn objections(leavers: [Text], before: RosterFile) -> List<Text>? {
  (count, total) = (leavers.size, before.tenants.size)
  if count <= 2 or count * 10 <= total { return none }
  leavers.map(id => "tenant {id.trim()} is no longer listed") + [
    "{count} of {total} tenants would leave, so rows may have been lost",
    "if it's whole, run again with --leavers {count}",
  ]
}

// Plays the update file on a controller that starts with `before`, one record at a time. Returns
// the summary that the command should have printed.
pub fn Format.play(self, updates: Str, before: RosterFile, after: RosterFile) -> Text {
  (action, tenant, code) = (@column("action"), @column("tenant"), @column("code"))
  goal = after.tenants.map(values => @record(values))
  var gate = before.tenants.map(values => @record(values))
  var adds = 0, changes = 0, removes = 0, circles = ""
  size = @length + @ending.1.size
  expect updates.size % size == 0
  for start in 0..updates.size by size {
    expect updates[start + @length..start + size] == @ending.1
    record = updates[start..start + @length]
    marker = action.cell_in(record)
    entry = "{record[..action.start]}{action.padded("")}{record[action.start + action.width..]}"
    held = gate
      .find_where(other => tenant.cell_in(other) == tenant.cell_in(entry))
      .map(at => gate.remove(at))
    if marker == action.padded("DEL") {
      expect held == entry and not goal.has(entry)
      removes += 1
      if goal.any(other => tenant.cell_in(other) == tenant.cell_in(entry)) {
        id = tenant.cell_in(entry)
        circles.add(
          "gate-update: tenant {id.trim()} is removed and added back, to break a circle of codes\n"
        )
      }
    } else {
      expect marker == action.padded(if held is none { "A" } else { "CH" })
      expect held != entry and goal.has(entry)
      expect not gate.any(other => code.cell_in(other) == code.cell_in(entry))
      gate.push(entry)
      if held is none { adds += 1 } else { changes += 1 }
    }
  }

  expect gate.sorted() == goal.sorted()
  records = (adds + changes + removes).with_noun("record", "records")
  counts = [
    adds.with_noun("add", "adds"),
    changes.with_noun("change", "changes"),
    removes.with_noun("remove", "removes"),
  ]
  "gate-update: wrote {records} ({counts.join(", ")})\n{circles}"
}
