// Reads a roster from CSV, whose first row names the columns.
//
// There are two walks over the rows. `collect` builds the roster, and gives up at the first bad
// row. Only then does `find_mistakes` list them all, for which it has to remember the first row of
// every id and code, even a bad one. Doing that on every run takes about a fifth longer.
//
// Neither walk has rules of its own. One about a single row belongs in `Header.tenant` if a row
// that breaks it gives no entry, and otherwise in `check_status_role_and_ending`, or in
// `faults_in_new` if OLD is exempt. One about two rows belongs in clash.stet. Add it to
// roster_rules.stet too, since both walks are proved against that.
part proofs/roster_file

import ./clash
import ./field { Field }
import ./layout { Layout, Verdict, code_name, id_name }
import ./listing { Listing }
import ./mistake { Mistake, Mistakes }
import ./roster { Code, Id, Role, Roster, Tenant }
import ./roster_rules {
  agrees_with, bad_lines, first_with, has_denied_row, has_good_values, has_one_column, has_own_code,
  ids_in, is_denied_in, is_entry_in, is_good_header, is_good_row, is_listing_in, is_listing_of,
  is_one_line, is_tenant_in, is_unit_field, is_valid_roster, key_in, names_in, suits_role,
  suits_tenant, uses_last_column, value_in, verdict_in,
}
import ./sheet { Row }

// The headings, and the position of each column that the layout uses.
data Header {
  names: List<Text>,
  columns: List<Size>,  // One for each of the layout's fields, in their order.
  id_column: Size,
  code_column: Size,
  status_column: Size?,
}

spec fn Header.bytes(self) -> List<List<u8>> { @names.map(name => name.bytes) }

spec fn Header.is_for(self, layout: Layout) -> Bool {
  @columns.size == layout.fields.size
    and every at, field in layout.fields { @bytes().find(field.name.bytes) == @columns[at] }
    and @bytes().find(layout.id_field.name.bytes) == @id_column
    and @bytes().find(layout.code_field.name.bytes) == @code_column
    and if layout.statuses is some(statuses) {
      @status_column is some(column) and @bytes().find(statuses.column.bytes) == column
    }
}

const several_lines = "the row runs over several lines, so remove its stray quotes or line breaks"
const cut_short = "the file may be cut short, so end it with a line break if it's whole"
const broken_id = "the tenant starts with #"
const off_keypad = "the code has a character that isn't on the keypad"
const unknown_status = "the row has an unknown status"

fn refuse(row: Row, message: Str) -> never { fail Mistake { line: row.line, message } }

// Two stray quotes, such as ditto marks, are valid CSV for a cell that has the rows between them
// inside it. Nothing tells that from a real cell of several lines, so neither is allowed.
fn check_is_line_of_csv(row: Row) {
  claim succeeds == (row.flaw is none and is_one_line(row.bytes()))
  claim if fails Mistake(mistake) { mistake.line == row.line }

  if row.flaw is some(flaw) { refuse(row, "{flaw.message()}") }
  if row.cells.any(cell => cell.has('\n')) { refuse(row, several_lines) }
}

fn only_column(row: Row, names: [Text], name: Str) -> Size {
  claim succeeds == has_one_column(names.map(each => each.bytes), name)
  claim if succeeds { names.map(each => each.bytes).find(name.bytes) == result }

  at = names.find(name) else fail Mistake { line: none, message: "there's no column named {name}" }
  if names[at + 1..].has(name) { refuse(row, "two columns have the same name") }
  at
}

fn Header.new(row: Row, layout: Layout) -> Header {
  claim succeeds == (row.flaw is none and is_good_header(row.bytes(), layout))
  claim if succeeds {
    result.bytes() == names_in(row.bytes()) and result.is_for(layout)
  }

  check_is_line_of_csv(row)
  names = row.cells.map(cell => cell.trim().lower_ascii())
  var columns = List<Size>()
  for field in layout.fields { columns.push(only_column(row, names, field.name)) }

  Header {
    names,
    columns,
    id_column: only_column(row, names, layout.id_field.name),
    code_column: only_column(row, names, layout.code_field.name),
    status_column: layout.statuses.map(statuses => only_column(row, names, statuses.column)),
  }
}

fn value_at(row: Row, column: Size) -> Str { row.cells[column].trim() }

// Returns none if the row's status is in neither list.
fn Header.verdict(self, row: Row, layout: Layout) -> Verdict? {
  proved require @is_for(layout)
  claim result == verdict_in(row.bytes(), @bytes(), layout)

  statuses = layout.statuses else return :allow
  statuses.verdicts.get(value_at(row, try @status_column).lower_ascii().bytes)
}

fn Header.has_heading(self, value: Str) -> Bool {
  claim result == @bytes().has(value.bytes.lower_ascii())

  @names.has(value.lower_ascii())
}

fn Header.tenant(self, row: Row, layout: Layout) -> Tenant {
  proved require @is_for(layout)
  claim succeeds == (row.flaw is none and has_good_values(row.bytes(), @bytes(), layout))
  claim if fails Mistake(mistake) { mistake.line == row.line }
  claim if succeeds { is_tenant_in(result, row.bytes(), @bytes(), layout) }
  claim if succeeds {
    key_in(row.bytes(), @bytes(), layout.id_field) == result.id
      and key_in(row.bytes(), @bytes(), layout.code_field) == result.code
  }

  check_is_line_of_csv(row)
  if row.cells.size != @names.size {
    refuse(row, "a row has a different number of cells than the header")
  }

  values = @columns.map(column => copy value_at(row, column))
  for at, field in layout.fields {
    is_required = field.name == id_name or field.name == code_name
    if is_required and values[at].is_empty() { refuse(row, "the {field.name} is blank") }
  }

  if @has_heading(value_at(row, @id_column)) and @has_heading(value_at(row, @code_column)) {
    refuse(row, "this row is a second header")
  }

  layout.tenant(values) catch bad { refuse(row, "the {bad.name} {bad.misfit}") }
}

// The rules that only NEW has to keep, so that what's on the controller can be mended.
fn faults_in_new(id: Str, code: Str, layout: Layout) -> List<Text> {
  var faults = List<Text>()
  if id.starts_with("#") { faults.push(broken_id) }
  if not code.bytes.all(byte => layout.keys.has(byte)) { faults.push(off_keypad) }
  if code.size < layout.shortest {
    faults.push("the code is too short (it needs at least {layout.shortest} characters)")
  }

  faults
}

fn Header.may_be_cut_short(self, row: Row, layout: Layout) -> Bool {
  claim result == (row.is_unended and uses_last_column(@bytes(), layout))

  row.is_unended
    and (layout.fields.any(field => @names.last() == field.name)
      or (layout.statuses is some(statuses) and @names.last() == statuses.column))
}

// These faults share one message, and are reported only for a row that has no other mistake.
fn Header.check_status_role_and_ending(self, row: Row, layout: Layout, role: Role) {
  proved require @is_for(layout)
  claim succeeds
    == (verdict_in(row.bytes(), @bytes(), layout) is not none
      and suits_role(row.bytes(), @bytes(), layout, role)
      and not (row.is_unended and uses_last_column(@bytes(), layout)))
  claim if fails Mistake(mistake) { mistake.line == row.line }

  var faults = List<Text>()
  if @verdict(row, layout) is none { faults.push(unknown_status) }
  if role is :new_roster {
    faults.append(faults_in_new(value_at(row, @id_column), value_at(row, @code_column), layout))
  }

  if @may_be_cut_short(row, layout) { faults.push(cut_short) }
  if not faults.is_empty() { refuse(row, faults.join(", and ")) }
}

// While every row is good, a tenant's entry can stand in for their first row.
fn check_against_entry(tenant: Tenant, entry: Tenant, layout: Layout) {
  claim if layout.describes(tenant) and layout.describes(entry) {
    succeeds == (layout.units is not :one_row and are_alike(tenant, entry, layout))
  }

  clash.check_later_row(layout, (field, _) => field.cell_in(entry.row) == field.cell_in(tenant.row))
}

// Returns none if any row is bad.
fn collect(rows: [Row], header: Header, layout: Layout, role: Role) -> Listing? {
  proved require header.is_for(layout)
  spec cells = rows.map(row => row.bytes())
  claim (result is not none) == every at, row in rows {
    row.flaw is none
      and is_good_row(cells, at, header.bytes(), layout, role)
      and not (row.is_unended and uses_last_column(header.bytes(), layout))
  }

  claim if result is some(listing) { is_listing_of(listing, cells, header.bytes(), layout) }

  var roster = Roster.new(), suspended = Set<Id>()
  for at, row in rows {
    invariant roster.tenants.keys() == ids_in(cells, at, header.bytes(), layout)
    invariant sums_up(roster, cells, at, header.bytes(), layout)
    invariant every id: Id {
      suspended.has(id) == has_denied_row(id, cells[..at], header.bytes(), layout)
    }

    invariant every done in 0..at {
      rows[done].flaw is none
        and is_good_row(cells, done, header.bytes(), layout, role)
        and not (rows[done].is_unended and uses_last_column(header.bytes(), layout))
    }

    tenant = header.tenant(row, layout) catch _ { return none }
    proof judging_tenant(roster, tenant, cells, at, header.bytes(), layout)
    proof judging_code(roster, tenant, cells, at, header.bytes(), layout)
    known: read Tenant? = roster.tenants.get(tenant.id)
    {
      if known is some(entry) { check_against_entry(tenant, entry, layout) }
      if roster.holders.get(tenant.code) is some(holder) {
        clash.check_repeated_code(tenant, holder)
      }

      header.check_status_role_and_ending(row, layout, role)
    } catch _ {
      return none
    }

    if header.verdict(row, layout) == :deny { suspended.add(tenant.id) }
    if known is some(entry) and not layout.has_lower_unit(tenant, entry) {
      proof keeping_entry(roster, tenant, entry, cells, at, header.bytes(), layout)
      continue
    }

    spec before = roster
    roster.put(tenant)
    proof putting_entry(before, roster, tenant, cells, at, header.bytes(), layout)
  }

  proof finished_entries(roster, cells, header.bytes(), layout)
  Listing(roster, suspended)
}

// The row's id or code as the controller would see it, whatever is wrong with its other values.
fn Header.key(self, row: Row, column: Size, field: Field) -> List<u8>? {
  proved require @bytes().find(field.name.bytes) == column
  claim result == key_in(row.bytes(), @bytes(), field)

  if row.cells.size != @names.size { return none }
  value = value_at(row, column)
  if value.is_empty() { return none }
  field.padded(value) catch _ { none }
}

// Returns the position of the row that first had this key, or else remembers this one.
fn earlier_row(edit first_rows: Map<List<u8>, Size>, key: List<u8>?, at: Size) -> Size? {
  present = try key
  if first_rows.get(present) is some(first) { return first }
  first_rows[present] = at
  none
}

// `tenant` is from `row`, and `first` is the first row with their id, which may be bad.
fn Header.check_against_first(self, row: Row, tenant: Tenant, first: Row, layout: Layout) {
  proved require @is_for(layout) and first.cells.size == @names.size
  proved require is_tenant_in(tenant, row.bytes(), @bytes(), layout)
  claim succeeds
    == (layout.units is not :one_row and agrees_with(first.bytes(), row.bytes(), @bytes(), layout))
  claim if fails Mistake(mistake) { mistake.line == row.line }

  clash.check_later_row(layout, (field, at) => {
    cell = field.padded(value_at(first, @columns[at])) catch _ { return false }
    cell == field.cell_in(tenant.row)
  }) catch found {
    refuse(row, found.message(first.line))
  }
}

// Lists every bad row, so that they can all be mended at once.
fn find_mistakes(rows: [Row], header: Header, layout: Layout, role: Role) -> List<Mistake> {
  proved require header.is_for(layout)
  claim result.map(mistake => mistake.line)
    == bad_lines(rows, rows.size, header.bytes(), layout, role)

  var id_rows = Map<Id, Size>(), code_rows = Map<Code, Size>(), mistakes = List<Mistake>()
  spec cells = rows.map(row => row.bytes())
  for at, row in rows {
    invariant mistakes.map(mistake => mistake.line)
      == bad_lines(rows, at, header.bytes(), layout, role)
    invariant every id: Id {
      id_rows.get(id) == first_with(id, cells[..at], header.bytes(), layout.id_field)
    }

    invariant every code: Code {
      code_rows.get(code) == first_with(code, cells[..at], header.bytes(), layout.code_field)
    }

    same_id = earlier_row(edit id_rows, header.key(row, header.id_column, layout.id_field), at)
    same_code =
      earlier_row(edit code_rows, header.key(row, header.code_column, layout.code_field), at)
    {
      tenant = header.tenant(row, layout)
      if same_id is some(first) { header.check_against_first(row, tenant, rows[first], layout) }
      if same_code is some(first) {
        holder = header.key(rows[first], header.id_column, layout.id_field)
        clash.check_repeated_code(tenant, holder) catch found {
          refuse(row, found.message(rows[first].line))
        }
      }

      header.check_status_role_and_ending(row, layout, role)
    } catch mistake {
      mistakes.push(mistake)
    }
  }

  mistakes
}

pub fn parse(text: Str, layout: Layout, role: Role) -> Listing {
  claim succeeds == is_valid_roster(text, layout, role)
  claim if succeeds {
    is_listing_in(result, text, layout) and layout.describes_all(result.admitted)
  }

  claim if succeeds {
    every id: Id { result.suspended.has(id) == is_denied_in(id, text, layout) }
  }

  // Once there's a good header, the mistakes are those of the bad rows: one for each, in order.
  claim if fails Mistakes(found) and sheet.read(text) returns rows {
    not found.all.is_empty()
      and if rows.first() is some(first)
          and first.flaw is none
          and is_good_header(first.bytes(), layout) {
            found.all.map(mistake => mistake.line)
              == bad_lines(rows[1..], rows.size - 1, names_in(first.bytes()), layout, role)
          }
  }

  rows = sheet.read(text)
  prove if sheet.is_csv(text) and rows.size > 1 {
    rows[1..].map(row => row.bytes()) == sheet.filled_rows(text)[1..]
      and rows[1..][rows.size - 2].is_unended == sheet.stops_in_row(text)
  }

  first = rows.first() else Row { line: 1, cells: [] }
  header = Header(first, layout) catch mistake { fail Mistakes { all: [mistake] } }
  collect(rows[1..], header, layout, role)
    else fail Mistakes { all: find_mistakes(rows[1..], header, layout, role) }
}
