// Reads a roster from CSV, whose first row names the columns.
import ./layout { Layout, code_name, id_name }
import ./mistake { Mistake, Mistakes }
import ./roster { Id, Roster, Tenant }
import ./sheet { Row }

// `columns` has the position of each of the layout's fields, in their order.
data Header { width: Size, columns: List<Size> }

fn column_for(name: Str, names: [Text]) -> Size {
  names.find(name) else fail Mistake { line: none, message: "there's no column named {name}" }
}

fn refuse(row: Row, message: Str) -> never { fail Mistake { line: row.line, message } }

fn Header.new(row: Row, layout: Layout) -> Header {
  names = row.cells.map(cell => cell.trim().lower_ascii())
  var seen = Set<Text>()
  for name in names {
    if not name.is_empty() and not seen.add(name) { refuse(row, "two columns have the same name") }
  }

  Header { width: names.size, columns: layout.fields.map(field => column_for(field.name, names)) }
}

fn Header.tenant(self, row: Row, layout: Layout) -> Tenant {
  if row.cells.size != @width {
    refuse(row, "a row has a different number of cells than the header")
  }

  values = @columns.map(at => copy row.cells[at].trim())
  for at, field in layout.fields {
    is_required = field.name == id_name or field.name == code_name
    if is_required and values[at].is_empty() { refuse(row, "the {field.name} is blank") }
  }

  layout.tenant(values) catch bad { refuse(row, "the {bad.name} {bad.misfit}") }
}

// `lines` says where each tenant who's already in the roster came from.
fn check_is_new(row: Row, tenant: Tenant, roster: Roster, lines: Map<Id, Size>) {
  claim succeeds == not (roster.tenants.has(tenant.id) or roster.holders.has(tenant.code))

  if roster.tenants.has(tenant.id) {
    refuse(row, "the tenant is the same as on line {lines[tenant.id]}")
  }

  if roster.holders.get(tenant.code) is some(holder) {
    refuse(row, "the code is the same as on line {lines[holder]}")
  }
}

// Fails with every bad row, so that they can all be mended at once.
fn collect(rows: [Row], header: Header, layout: Layout) -> Roster {
  // No row is dropped, or replaced by a later one.
  claim if succeeds { result.tenants.size == rows.size }
  claim if succeeds {
    every row in rows {
      header.tenant(row, layout) returns tenant and result.tenants.get(tenant.id) == tenant
    }
  }

  claim if succeeds { layout.describes_all(result) }

  var roster = Roster.new(), lines = Map<Id, Size>(), mistakes = List<Mistake>()
  for at, row in rows {
    invariant layout.describes_all(roster)
    invariant roster.tenants.size + mistakes.size == at
    invariant if mistakes.is_empty() {
      every done in rows[..at] {
        header.tenant(done, layout) returns tenant and roster.tenants.get(tenant.id) == tenant
      }
    }

    {
      tenant = header.tenant(row, layout)
      check_is_new(row, tenant, roster, lines)
      lines[tenant.id] = row.line
      roster.put(tenant)
    } catch mistake {
      mistakes.push(mistake)
    }
  }

  if not mistakes.is_empty() { fail Mistakes { all: mistakes } }
  roster
}

pub fn parse(text: Str, layout: Layout) -> Roster {
  claim if succeeds { layout.describes_all(result) }

  rows = sheet.read(text) catch error {
    fail Mistakes { all: [Mistake { line: error.line, message: "{error.kind.message()}" }] }
  }

  first = rows.first() else Row { line: 1, cells: [] }
  header = Header(first, layout) catch mistake { fail Mistakes { all: [mistake] } }
  collect(rows[1..], header, layout)
}
