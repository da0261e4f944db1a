// Reads a roster from CSV, whose first row names the columns.
import ./field { Field }
import ./layout { Layout, code_name, id_name }
import ./mistake { Mistake, Mistakes }
import ./roster { Code, Id, Roster, Tenant }
import ./sheet { Row }

// `columns` has the position of each of the layout's fields, in their order.
data Header { names: List<Text>, columns: List<Size> }

fn refuse(row: Row, message: Str) -> never { fail Mistake { line: row.line, message } }

fn check_is_csv(row: Row) {
  if row.flaw is some(flaw) { refuse(row, "{flaw.message()}") }
}

fn Header.new(row: Row, layout: Layout) -> Header {
  check_is_csv(row)
  names = row.cells.map(cell => cell.trim().lower_ascii())
  var columns = List<Size>()
  for field in layout.fields {
    at = names.find(field.name)
      else fail Mistake { line: none, message: "there's no column named {field.name}" }
    if names[at + 1..].has(field.name) { refuse(row, "two columns have the same name") }
    columns.push(at)
  }

  Header { names, columns }
}

fn Header.tenant(self, row: Row, layout: Layout) -> Tenant {
  check_is_csv(row)
  if row.cells.size != @names.size {
    refuse(row, "a row has a different number of cells than the header")
  }

  values = @columns.map(at => copy row.cells[at].trim())
  for at, field in layout.fields {
    is_required = field.name == id_name or field.name == code_name
    if is_required and values[at].is_empty() { refuse(row, "the {field.name} is blank") }
  }

  layout.tenant(values) catch bad { refuse(row, "the {bad.name} {bad.misfit}") }
}

// Returns none if any row is bad.
fn collect(rows: [Row], header: Header, layout: Layout) -> Roster? {
  // No row is dropped, or replaced by a later one.
  claim if result is some(roster) {
    roster.tenants.size == rows.size and layout.describes_all(roster) and every row in rows {
      header.tenant(row, layout) returns tenant and roster.tenants.get(tenant.id) == tenant
    }
  }

  var roster = Roster.new()
  for at, row in rows {
    invariant layout.describes_all(roster) and roster.tenants.size == at
    invariant every done in rows[..at] {
      header.tenant(done, layout) returns tenant and roster.tenants.get(tenant.id) == tenant
    }

    tenant = header.tenant(row, layout) catch _ { return none }
    if roster.tenants.has(tenant.id) or roster.holders.has(tenant.code) { return none }
    roster.put(tenant)
  }

  roster
}

// The row's id or code as the controller would see it, whatever is wrong with its other values.
fn Header.key(self, row: Row, field: Field) -> List<u8>? {
  if row.cells.size != @names.size { return none }
  value = row.cells[try @names.find(field.name)].trim()
  if value.is_empty() { return none }
  field.padded(value) catch _ { none }
}

// Returns the line that first had this key, or else remembers this one.
fn earlier_line(edit first_lines: Map<List<u8>, Size>, key: List<u8>?, line: Size) -> Size? {
  present = try key
  if first_lines.get(present) is some(first) { return first }
  first_lines[present] = line
  none
}

// Lists every bad row, so that they can all be mended at once.
fn find_mistakes(rows: [Row], header: Header, layout: Layout) -> List<Mistake> {
  var id_lines = Map<Id, Size>(), code_lines = Map<Code, Size>(), mistakes = List<Mistake>()
  for row in rows {
    same_id = earlier_line(edit id_lines, header.key(row, layout.id_field), row.line)
    same_code = earlier_line(edit code_lines, header.key(row, layout.code_field), row.line)
    {
      _ = header.tenant(row, layout)
      if same_id is some(line) { refuse(row, "the tenant is the same as on line {line}") }
      if same_code is some(line) { refuse(row, "the code is the same as on line {line}") }
    } catch mistake {
      mistakes.push(mistake)
    }
  }

  mistakes
}

pub fn parse(text: Str, layout: Layout) -> Roster {
  claim if succeeds { layout.describes_all(result) }

  rows = sheet.read(text)
  first = rows.first() else Row { line: 1, cells: [] }
  header = Header(first, layout) catch mistake { fail Mistakes { all: [mistake] } }
  collect(rows[1..], header, layout)
    else fail Mistakes { all: find_mistakes(rows[1..], header, layout) }
}
