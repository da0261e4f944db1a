// Makes random layouts and rosters as text, and works out what the command should make of them.
// It's written from README.md and NOTES.md, and uses none of the program's code.
import random { Rng }

data Column { name: Text, start: Size, width: Size, is_left: Bool, pad: Text }

fn Column.padded(self, value: Str) -> Text {
  padding = @pad.repeat(@width - value.size)
  if @is_left { "{value}{padding}" } else { "{padding}{value}" }
}

fn Column.cell_in(self, record: Str) -> Text { record[@start..@start + @width] }

// `units` is the rest of that line, if there is one.
pub type Format {
  columns: List<Column>,
  length: Size,
  ending: (Text, Text),
  keys: Text?,
  shortest: Int?,
  units: Text? = none,
  has_status: Bool = false,
}

fn pick(edit rng: Rng, choices: [Str]) -> Text { choices[rng.below(choices.size)] }

pub fn random_format(edit rng: Rng) -> Format {
  var names: List<Text> = ["action", "tenant", "code", "name"], columns = List<Column>(), end = 0
  rng.shuffle(edit names)
  for name in names {
    start = end + rng.below(2)
    width = 3 + rng.below(3)
    pad = pick(edit rng, ["0", " ", "*", "#"])
    columns.push(Column { name, start, width, is_left: rng.below(2) == 0, pad })
    end = start + width
  }

  rng.shuffle(edit columns)
  endings: List<(Text, Text)> = [("crlf", "\r\n"), ("lf", "\n"), ("cr", "\r"), ("nothing", "")]
  keys: Text? = if rng.below(2) == 0 { none } else { "123456789A" }
  shortest: Int? = if rng.below(2) == 0 { none } else { 2 }
  Format { columns, length: end + rng.below(3), ending: endings[rng.below(4)], keys, shortest }
}

// Adds a units line, the lines for statuses, or both.
pub fn Format.add_accounts(edit self, edit rng: Rng) {
  @units = if rng.below(4) == 0 { none } else { pick(edit rng, ["", "name", "name"]) }
  @has_status = @units is none or rng.below(4) > 0
}

pub fn Format.text(self) -> Text {
  var text = "marker remove DEL\nending {@ending.0}\nmarker add A\n"
  for column in @columns {
    side = if column.is_left { "left" } else { "right" }
    pad = if column.pad == " " { "space" } else { column.pad }
    text.add("field {column.name} {column.start + 1}-{column.start + column.width} {side} {pad}\n")
  }

  if @keys is some(keys) { text.add("keys {keys}\n") }
  if @shortest is some(size) { text.add("shortest {size}\n") }
  if @units is some(name) { text.add("units {name}\n") }
  if @has_status {
    text.add("deny in lien\nstatus State\nallow Paid\ndeny late\n")
  }

  text + "length {@length}\nmarker change CH\n"
}

fn Format.column(self, name: Str) -> Column {
  @columns.first_where(column => column.name == name) else panic("every format has that field")
}

fn Format.record(self, values: Map<Text, Text>) -> Text {
  var record = " ".repeat(@length)
  for column in @columns {
    cell = column.padded(values[column.name])
    record = "{record[..column.start]}{cell}{record[column.start + column.width..]}"
  }

  record
}

// `complaints` are the messages that the file should get, each after its line.
pub type RosterFile {
  pub readonly text: Text,
  pub readonly complaints: List<Text> = [],
  is_new: Bool,
  rows: List<Map<Text, Text>> = [],
  first_rows: Map<(Text, Text), (Int, Map<Text, Text>)> = Map(),  // Each with its line.
}

pub fn RosterFile.is_empty(self) -> Bool { @rows.is_empty() }

fn Column.is_same_in(self, one: Map<Text, Text>, other: Map<Text, Text>) -> Bool {
  (first, second) = (one[@name], other[@name])
  max(first.size, second.size) <= @width and @padded(first) == @padded(second)
}

// Returns what's wrong with a row that has all its cells, and remembers its tenant and code.
fn RosterFile.judge(edit self, values: Map<Text, Text>, line: Int, format: Format) -> Text? {
  var blank = List<Text>(), wide = List<Text>(), repeated = List<Text>()
  for column in format.columns {
    size = values[column.name].size
    if size == 0 and column.name is "tenant" | "code" { blank.push("the {column.name} is blank") }
    if size > column.width {
      wide.push(
        "the {column.name} has {size} characters, but its field has room for {column.width}"
      )
    }
  }

  for column in [format.column("tenant"), format.column("code")] {
    if not (1 <= values[column.name].size <= column.width) { continue }
    key = (column.name, column.padded(values[column.name]))
    (first, first_values) = copy @first_rows.get_or_insert(key, (line, values))
    if first == line { continue }
    if format.units is none
        or first_values["tenant"] == ""
        or not format.column("tenant").is_same_in(first_values, values) {
      repeated.push("the {column.name} is the same as on line {first}")
    } else if column.name == "tenant" {
      for other in format.columns {
        if format.units != other.name and not other.is_same_in(first_values, values) {
          repeated.push("the {other.name} differs from the tenant's first row, on line {first}")
        }
      }
    }
  }

  (blank + wide + repeated).first()
}

fn RosterFile.add_row(
  edit self,
  edit rng: Rng,
  values: Map<Text, Text>,
  header: [Text],
  format: Format,
  is_careless: Bool,
  is_last: Bool,
) {
  line = @text.count("\n") + 1
  var cells = List<Text>()
  for name in header {
    value = values[name]
    cells.push(
      if value.has(',') or value.has('\n') {
        "\"{value}\""
      } else {
        pick(edit rng, [value, " {value} ", "\"{value}\""])
      }
    )
  }

  ending = if is_last and rng.below(3) == 0 {
    pick(edit rng, ["", "", "\n  ", "\n,"])
  } else {
    pick(edit rng, ["\n", "\r\n", "\n\n", "\n  \n", "\n,\n"])
  }

  var damage = List<Text>()
  if format.has_status and values["state"].lower_ascii() is not "paid" | "late" | "in lien" {
    damage.push("the row has an unknown status")
  }

  if @is_new and values["tenant"].starts_with("#") { damage.push("the tenant starts with #") }
  keys = format.keys else "0123456789"
  if @is_new and values["code"].chars.any(char => not keys.chars.has(char)) {
    damage.push("the code has a character that isn't on the keypad")
  }

  if @is_new and format.shortest is some(size) and values["code"].size < size {
    damage.push("the code is too short (it needs at least {size} characters)")
  }

  if ending == "" and header.last() != "note" {
    damage.push("the file may be cut short, so end it with a line break if it's whole")
  }

  var complaint: Text? = match if is_careless { rng.below(12) } else { -1 } {
    0 => {
      cells.push("more")
      "a row has a different number of cells than the header"
    }
    1 => {
      cells = ["5\" pipe"]
      "an unquoted cell contains a quote"
    }
    else => @judge(values, line, format)
      else if damage.is_empty() { none } else { some(damage.join(", and ")) }
  }

  if cells.any(cell => cell.has('\n')) {
    complaint = "the row runs over several lines, so remove its stray quotes or line breaks"
  }

  if complaint is some(message) { @complaints.push("{line}: {message}") }
  @rows.push(values)
  @text.add(cells.join(",") + ending)
}

// Deals six codes to some of six tenants. One roster in three is careless, and may have bad rows.
// If the layout has units, a tenant has up to three rows, which may be anywhere.
pub fn random_roster(edit rng: Rng, format: Format, is_new: Bool) -> RosterFile {
  var header: List<Text> = ["tenant", "code", "name", "note"]
  if format.has_status { header.push("state") }
  var ids = "123456".char_list(), codes = "123456".char_list()
  rng.shuffle(edit header)
  rng.shuffle(edit ids)
  rng.shuffle(edit codes)
  is_careless = rng.below(3) == 0
  var file = RosterFile {
    text: pick(edit rng, ["", "\u{feff}", ",\n"]) + header.join(",") + "\n",
    is_new,
  }

  var rows = List<Map<Text, Text>>()
  for at, id in ids {
    if rng.below(6) == 0 { continue }
    var values = Map<Text, Text>()
    values["action"] = ""
    values["tenant"] = "{id}"
    if rng.below(24) == 0 { values["tenant"] = pick(edit rng, ["#{id}", "{id}#"]) }
    values["code"] = "9{codes[at]}"
    values["name"] = pick(edit rng, ["", "Al", "B,o"])
    values["note"] = pick(edit rng, ["ok", "café", "late, call"])
    if rng.below(16) == 0 {
      values["code"] = pick(edit rng, ["A", "a", "#", "0", "", ""]) + "{codes[at]}"
    }

    for _ in 0..=if format.units is none { 0 } else { rng.below(3) } {
      if format.units == "name" {
        values["name"] = pick(edit rng, ["", "A7", "A10", "a1", "A7!"])
      }

      values["state"] = if rng.below(5) == 0 {
        pick(edit rng, ["late", "In Lien"])
      } else {
        pick(edit rng, ["paid", "PAID"])
      }

      rows.push(values)
    }
  }

  if rng.below(12) == 0 { rows.clear() }
  rng.shuffle(edit rows)
  for at, row in rows {
    var values = copy row
    if is_careless and rng.below(2) == 0 {
      name = pick(edit rng, header.filter(name => name != "note").map(name => name[..]))
      values[name] = pick(edit rng, ["", "1", "01", "10", "91", "091", "910", "9876", "987654"])
    }

    if is_careless and rng.below(8) == 0 {
      values["note"] = pick(edit rng, ["two\nlines", "ok\r\n"])
    }

    file.add_row(edit rng, values, header, format, is_careless, is_last: at == rows.size - 1)
  }

  file
}

data Account { id: Text, entry: Text, is_suspended: Bool }

// Returns the tenants of a roster that has no bad row, each in their first row's place.
fn Format.accounts(self, file: RosterFile) -> List<Account> {
  (tenant, name) = (@column("tenant"), @column("name"))
  var ids = List<Text>()
  for values in file.rows { ids.push_unique(tenant.padded(values["tenant"])) }
  ids.map(id => {
    rows = file.rows.filter(values => tenant.padded(values["tenant"]) == id)
    Account {
      id,
      entry: @record(rows.sorted_by(values => name.padded(values["name"]))[0]),
      is_suspended: @has_status and rows.any(values => values["state"].lower_ascii() != "paid"),
    }
  })
}

fn Format.admitted(self, file: RosterFile) -> List<Text> {
  @accounts(file).filter(account => not account.is_suspended).map(account => account.entry)
}

// Returns the padded ids that are in `before` and not in `after`.
pub fn Format.leavers(self, before: RosterFile, after: RosterFile) -> List<Text> {
  staying = @accounts(after).map(account => account.id)
  @accounts(before).map(account => account.id).filter(id => not staying.has(id))
}

// Returns what the command says if these are too many to leave without --leavers.
pub fn Format.objections(self, leavers: [Text], before: RosterFile) -> List<Text>? {
  (count, total) = (leavers.size, @accounts(before).size)
  if count <= 2 or count * 10 <= total { return none }
  leavers.map(id => "tenant {id.trim()} is no longer listed") + [
    "{count} of {total} tenants would leave, so rows may have been lost",
    "if it's whole, run again with --leavers {count}",
  ]
}

// Returns what the summary says about those who are suspended or restored.
fn Format.status_changes(self, before: RosterFile, after: RosterFile) -> Text {
  were_suspended =
    @accounts(before).filter(account => account.is_suspended).map(account => account.id)
  var text = ""
  for account in @accounts(after) {
    start = "gate-update: tenant {account.id.trim()} is"
    if account.is_suspended and not were_suspended.has(account.id) {
      text.add("{start} suspended\n")
    }

    if not account.is_suspended and were_suspended.has(account.id) {
      text.add("{start} restored\n")
    }
  }

  text
}

// Plays the update file on a controller that starts with `before`, one record at a time. Returns
// the summary that the command should have printed.
pub fn Format.play(
  self,
  updates: Str,
  before: RosterFile,
  after: RosterFile,
  has_first: Bool = false,
) -> Text {
  (action, tenant, code) = (@column("action"), @column("tenant"), @column("code"))
  goal = @admitted(after)
  var gate = @admitted(before)
  first_removes =
    gate.filter(held => not goal.any(other => tenant.cell_in(other) == tenant.cell_in(held)))
  var adds = 0, changes = 0, removes = 0, circles = ""
  size = @length + @ending.1.size
  expect updates.size % size == 0
  for start in 0..updates.size by size {
    expect updates[start + @length..start + size] == @ending.1
    record = updates[start..start + @length]
    marker = action.cell_in(record)
    entry = "{record[..action.start]}{action.padded("")}{record[action.start + action.width..]}"
    if not has_first and first_removes.get(start / size) is some(removed) {
      expect entry == removed
    }

    held = gate
      .find_where(other => tenant.cell_in(other) == tenant.cell_in(entry))
      .map(at => gate.remove(at))
    if marker == action.padded("DEL") {
      expect held == entry and not goal.has(entry)
      removes += 1
      if goal.any(other => tenant.cell_in(other) == tenant.cell_in(entry)) {
        id = tenant.cell_in(entry)
        circles.add(
          "gate-update: tenant {id.trim()} is removed and added back, to break a circle of codes\n"
        )
      }
    } else {
      expect marker == action.padded(if held is none { "A" } else { "CH" })
      expect held != entry and goal.has(entry)
      expect not gate.any(other => code.cell_in(other) == code.cell_in(entry))
      gate.push(entry)
      if held is none { adds += 1 } else { changes += 1 }
    }
  }

  expect gate.sorted() == goal.sorted()
  records = (adds + changes + removes).with_noun("record", "records")
  counts = [
    adds.with_noun("add", "adds"),
    changes.with_noun("change", "changes"),
    removes.with_noun("remove", "removes"),
  ]
  "gate-update: wrote {records} ({counts.join(", ")})\n{circles}{@status_changes(before, after)}"
}

// Spells an id for --first, which may be nobody's or too wide.
pub fn random_id(edit rng: Rng) -> Text {
  id = "{1 + rng.below(7)}"
  pick(edit rng, [id, id, id, " {id} ", "0{id}", "{id}0", "00{id}0"])
}

// Returns the padded id, or none if it names no tenant.
pub fn Format.named(self, given: Str, before: RosterFile, after: RosterFile) -> Text? {
  tenant = @column("tenant")
  if given.trim().size > tenant.width { return none }
  id = tenant.padded(given.trim())
  if (@accounts(before) + @accounts(after)).any(account => account.id == id) { id } else { none }
}

// Returns what --first should make of the usual file, and the summary's last line.
pub fn Format.with_first(self, id: Str, usual: Str, before: RosterFile) -> (Text, Text) {
  (action, tenant, code) = (@column("action"), @column("tenant"), @column("code"))
  size = @length + @ending.1.size
  records = List.filled_by(usual.size / size, at => copy usual[at * size..(at + 1) * size])
  var moved: List<Text> = [id]
  for _ in records {
    for record in records {
      if action.cell_in(record) == action.padded("DEL") { continue }
      for held in @admitted(before) {
        if moved.has(tenant.cell_in(record)) and code.cell_in(held) == code.cell_in(record) {
          moved.push_unique(tenant.cell_in(held))
        }
      }
    }
  }

  ordered = records.sorted_by(record => not moved.has(tenant.cell_in(record)))
  var place = "has no record"
  for at, record in ordered {
    if tenant.cell_in(record) != id { continue }
    place = if moved.size == 1 {
      "goes first"
    } else {
      "has to wait for their new code, and gets it in record {at + 1}"
    }
  }

  (ordered.join(""), "gate-update: tenant {id.trim()} {place}\n")
}
