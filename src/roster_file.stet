// Reads a roster from CSV, whose first row names the columns.
import csv
import ./layout { Layout, code_name, id_name }
import ./mistake { Mistake, Mistakes }
import ./roster { Id, Roster, Tenant }

// `values` has one item for each of the layout's fields, in their order.
data Row { line: Size, values: List<Text> }

fn column_for(name: Str, header: [Text]) -> Size {
  header.find(name) else fail Mistake { line: none, message: "there's no column named {name}" }
}

fn read_rows(text: Str, layout: Layout) -> List<Row> {
  var reader = csv.named_reader(text, ',')
  reader.rename_columns(name => name.trim().lower_ascii())
  columns = layout.fields.map(field => column_for(field.name, reader.names))

  var rows = List<Row>()
  while reader.next() {
    // A spreadsheet saves an empty row as a line of commas.
    if reader.row.all(cell => cell.is_blank()) { continue }
    rows.push(Row { line: reader.line, values: columns.map(at => copy reader.row[at].trim()) })
  }

  rows
}

fn Row.refuse(self, message: Str) -> never { fail Mistake { line: @line, message } }

fn Row.tenant(self, layout: Layout) -> Tenant {
  for at, field in layout.fields {
    is_required = field.name == id_name or field.name == code_name
    if is_required and @values[at].is_empty() { @refuse("the {field.name} is blank") }
  }

  layout.tenant(@values) catch bad { @refuse("the {bad.name} {bad.misfit}") }
}

// `lines` says where each tenant who's already in the roster came from.
fn Row.check_is_new(self, tenant: Tenant, roster: Roster, lines: Map<Id, Size>) {
  claim succeeds == not (roster.tenants.has(tenant.id) or roster.holders.has(tenant.code))

  if roster.tenants.has(tenant.id) {
    @refuse("the tenant is the same as on line {lines[tenant.id]}")
  }

  if roster.holders.get(tenant.code) is some(holder) {
    @refuse("the code is the same as on line {lines[holder]}")
  }
}

// Fails with every bad row, so that they can all be mended at once.
fn collect(rows: [Row], layout: Layout) -> Roster {
  // No row is dropped, or replaced by a later one.
  claim if succeeds { result.tenants.size == rows.size }
  claim if succeeds {
    every row in rows {
      layout.tenant(row.values) returns tenant and result.tenants.get(tenant.id) == tenant
    }
  }

  claim if succeeds { layout.describes_all(result) }

  var roster = Roster.new(), lines = Map<Id, Size>(), mistakes = List<Mistake>()
  for at, row in rows {
    invariant layout.describes_all(roster)
    invariant roster.tenants.size + mistakes.size == at
    invariant if mistakes.is_empty() {
      every done in rows[..at] {
        layout.tenant(done.values) returns tenant and roster.tenants.get(tenant.id) == tenant
      }
    }

    {
      tenant = row.tenant(layout)
      row.check_is_new(tenant, roster, lines)
      lines[tenant.id] = row.line
      roster.put(tenant)
    } catch mistake {
      mistakes.push(mistake)
    }
  }

  if not mistakes.is_empty() { fail Mistakes { all: mistakes } }
  roster
}

pub fn parse(text: Str, layout: Layout) -> Roster {
  claim if succeeds { layout.describes_all(result) }

  rows = read_rows(text, layout) catch e {
    mistake = match e {
      csv.ParseError(error) => Mistake { line: error.line, message: "{error.kind.message()}" }
      Mistake(found) => found
    }

    fail Mistakes { all: [mistake] }
  }

  collect(rows, layout)
}
