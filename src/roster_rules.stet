// What a roster file says, and what makes one valid. The claims of roster_file.stet are written in
// these terms, which use none of its code. A row is the bytes of its cells.
import ./field { Field }
import ./layout { Layout, Verdict }
import ./listing { Listing }
import ./roster { Id, Role, Tenant }
import ./sheet { Row, filled_rows, is_csv, stops_in_row }

pub spec fn names_in(header: [List<u8>]) -> List<List<u8>> {
  header.map(heading => heading.trim().lower_ascii())
}

pub spec fn has_one_column(names: [List<u8>], name: [u8]) -> Bool {
  names.find(name) is some(at) and not names[at + 1..].has(name)
}

// Each of the layout's fields has exactly one column, and so do its statuses.
spec fn has_columns(names: [List<u8>], layout: Layout) -> Bool {
  (every field in layout.fields { has_one_column(names, field.name.bytes) })
    and if layout.statuses is some(statuses) { has_one_column(names, statuses.column.bytes) }
}

pub spec fn is_one_line(row: [List<u8>]) -> Bool {
  opaque

  every cell in row { not cell.has('\n') }
}

pub spec fn is_good_header(header: [List<u8>], layout: Layout) -> Bool {
  is_one_line(header) and has_columns(names_in(header), layout)
}

spec fn value_under(name: [u8], row: [List<u8>], names: [List<u8>]) -> [u8] {
  at = names.find(name) else return []
  if at < row.size { row[at].trim() } else { [] }
}

pub spec fn value_in(row: [List<u8>], names: [List<u8>], field: Field) -> [u8] {
  value_under(field.name.bytes, row, names)
}

// This is none if the row's status is unknown. A layout with no statuses allows every row.
pub spec fn verdict_in(row: [List<u8>], names: [List<u8>], layout: Layout) -> Verdict? {
  opaque

  statuses = layout.statuses else return :allow
  statuses.verdicts.get(value_under(statuses.column.bytes, row, names).lower_ascii())
}

spec fn is_second_header(row: [List<u8>], names: [List<u8>], layout: Layout) -> Bool {
  opaque

  names.has(value_in(row, names, layout.id_field).lower_ascii())
    and names.has(value_in(row, names, layout.code_field).lower_ascii())
}

pub spec fn has_good_values(row: [List<u8>], names: [List<u8>], layout: Layout) -> Bool {
  row.size == names.size
    and is_one_line(row)
    and value_in(row, names, layout.id_field).size > 0
    and value_in(row, names, layout.code_field).size > 0
    and not is_second_header(row, names, layout)
    and every field in layout.fields { field.can_hold(value_in(row, names, field)) }
}

// The row's id or code as the controller would see it, or none if it has no usable one.
pub spec fn key_in(row: [List<u8>], names: [List<u8>], field: Field) -> List<u8>? {
  value = value_in(row, names, field)
  if row.size == names.size and value.size > 0 and field.can_hold(value) {
    field.cell_for(value)
  } else {
    none
  }
}

// The position of the first row that has this id or code.
pub spec fn first_with(
  key: List<u8>?,
  rows: [List<List<u8>>],
  names: [List<u8>],
  field: Field,
) -> Int? {
  rows.find_where(row => key_in(row, names, field) == key)
}

pub spec fn is_unit_field(field: Field, layout: Layout) -> Bool {
  layout.units is :differing_in(name) and name == field.name
}

// The row, which may be bad, has each of the other's values once they're padded, but for its unit.
pub spec fn agrees_with(
  row: [List<u8>],
  other: [List<u8>],
  names: [List<u8>],
  layout: Layout,
) -> Bool {
  every field in layout.fields {
    value = value_in(row, names, field)
    is_unit_field(field, layout)
      or (field.can_hold(value)
        and field.cell_for(value) == field.cell_for(value_in(other, names, field)))
  }
}

// The row is its tenant's first, or else the layout allows several and it agrees with the first.
pub spec fn suits_tenant(
  rows: [List<List<u8>>],
  at: Int,
  names: [List<u8>],
  layout: Layout,
) -> Bool {
  0 <= at < rows.size
    and first_with(key_in(rows[at], names, layout.id_field), rows, names, layout.id_field)
      is some(first)
    and (first == at
      or (layout.units is not :one_row and agrees_with(rows[first], rows[at], names, layout)))
}

// The first row with this one's code is the same tenant's.
pub spec fn has_own_code(
  rows: [List<List<u8>>],
  at: Int,
  names: [List<u8>],
  layout: Layout,
) -> Bool {
  0 <= at < rows.size
    and first_with(key_in(rows[at], names, layout.code_field), rows, names, layout.code_field)
      is some(first)
    and key_in(rows[first], names, layout.id_field) == key_in(rows[at], names, layout.id_field)
}

// The controller may already hold an id or a code that mustn't be sent, and it has to be possible
// to replace it.
pub spec fn suits_role(row: [List<u8>], names: [List<u8>], layout: Layout, role: Role) -> Bool {
  opaque

  (id, code) = (value_in(row, names, layout.id_field), value_in(row, names, layout.code_field))
  role is :old_roster
    or (not id.starts_with("#") and layout.has_keys_for(code) and code.size >= layout.shortest)
}

// `rows` are those below the header.
pub spec fn is_good_row(
  rows: [List<List<u8>>],
  at: Int,
  names: [List<u8>],
  layout: Layout,
  role: Role,
) -> Bool {
  0 <= at < rows.size
    and has_good_values(rows[at], names, layout)
    and verdict_in(rows[at], names, layout) is not none
    and suits_role(rows[at], names, layout, role)
    and suits_tenant(rows, at, names, layout)
    and has_own_code(rows, at, names, layout)
}

// If so, a row with no line break after it may have lost the end of a value that's sent, or of a
// status.
pub spec fn uses_last_column(names: [List<u8>], layout: Layout) -> Bool {
  opaque

  (any field in layout.fields { names.last() == field.name.bytes })
    or (layout.statuses is some(statuses) and names.last() == statuses.column.bytes)
}

// The lines of the bad rows, among the first `count` below the header.
pub spec fn bad_lines(
  rows: [Row],
  count: Int,
  names: [List<u8>],
  layout: Layout,
  role: Role,
) -> List<Int?> {
  decreases count
  claim if result.is_empty() and count <= rows.size {
    every at in 0..count {
      rows[at].flaw is none
        and is_good_row(rows.map(row => row.bytes()), at, names, layout, role)
        and not (rows[at].is_unended and uses_last_column(names, layout))
    }
  }

  if count <= 0 or count > rows.size { return [] }
  earlier = bad_lines(rows, count - 1, names, layout, role)
  last = rows[count - 1]
  is_good = last.flaw is none
    and is_good_row(rows.map(row => row.bytes()), count - 1, names, layout, role)
    and not (last.is_unended and uses_last_column(names, layout))
  if is_good { earlier } else { earlier + [some(last.line)] }
}

pub spec fn is_valid_roster(text: [u8], layout: Layout, role: Role) -> Bool {
  opaque

  rows = filled_rows(text)
  header = rows.first() else return false
  names = names_in(header)
  is_csv(text)
    and is_good_header(header, layout)
    and not (rows.size > 1 and stops_in_row(text) and uses_last_column(names, layout))
    and every at in 0..rows.size - 1 { is_good_row(rows[1..], at, names, layout, role) }
}

// Each field of the tenant's entry has the row's value from the column of that name.
pub spec fn is_tenant_in(
  tenant: Tenant,
  row: [List<u8>],
  names: [List<u8>],
  layout: Layout,
) -> Bool {
  layout.describes(tenant) and every field in layout.fields {
    field.is_cell_for(tenant.row[field.start..field.end], value_in(row, names, field))
  }
}

// The tenants of the first `count` rows, each in their first row's place.
pub spec fn ids_in(
  rows: [List<List<u8>>],
  count: Int,
  names: [List<u8>],
  layout: Layout,
) -> List<List<u8>> {
  decreases count

  if count <= 0 or count > rows.size { return [] }
  earlier = ids_in(rows, count - 1, names, layout)
  id = key_in(rows[count - 1], names, layout.id_field) else return earlier
  if earlier.has(id) { earlier } else { earlier + [id] }
}

// The entry has all the values of one of the tenant's rows, and none of those has a lower unit.
pub spec fn is_entry_in(
  tenant: Tenant,
  rows: [List<List<u8>>],
  names: [List<u8>],
  layout: Layout,
) -> Bool {
  (any row in rows { is_tenant_in(tenant, row, names, layout) }) and every row in rows {
    if key_in(row, names, layout.id_field) == tenant.id {
      every field in layout.fields {
        not (is_unit_field(field, layout)
          and field.cell_for(value_in(row, names, field)).less(tenant.row[field.start..field.end]))
      }
    }
  }
}

pub spec fn has_denied_row(
  id: Id,
  rows: [List<List<u8>>],
  names: [List<u8>],
  layout: Layout,
) -> Bool {
  any row in rows {
    key_in(row, names, layout.id_field) == id and verdict_in(row, names, layout) == :deny
  }
}

pub spec fn is_denied_in(id: Id, text: [u8], layout: Layout) -> Bool {
  opaque

  header = filled_rows(text).first() else return false
  has_denied_row(id, filled_rows(text)[1..], names_in(header), layout)
}

// The listing has the tenants of these rows, in their order, and nobody else. Just those who have a
// denied row are suspended.
pub spec fn is_listing_of(
  listing: Listing,
  rows: [List<List<u8>>],
  names: [List<u8>],
  layout: Layout,
) -> Bool {
  listing.ids == ids_in(rows, rows.size, names, layout)
    and (every id: Id {
      listing.suspended.has(id) == has_denied_row(id, rows, names, layout)
    })
    and every _, tenant in listing.admitted.tenants { is_entry_in(tenant, rows, names, layout) }
}

pub spec fn is_listing_in(listing: Listing, text: [u8], layout: Layout) -> Bool {
  opaque

  header = filled_rows(text).first() else return false
  is_listing_of(listing, filled_rows(text)[1..], names_in(header), layout)
}

// The lemmas below check the rules above against what must never happen.

// The entry is from a row that keeps NEW's three rules: its code is made of the keypad's keys and
// is long enough, and its id has no leading #. Only the row can show that, since padding could hide
// a fault or look like one.
pub spec fn is_fit_to_send(entry: Tenant, text: [u8], layout: Layout) -> Bool {
  opaque

  header = filled_rows(text).first() else return false
  names = names_in(header)
  any row in filled_rows(text)[1..] {
    code = value_in(row, names, layout.code_field)
    is_tenant_in(entry, row, names, layout)
      and layout.has_keys_for(code)
      and code.size >= layout.shortest
      and not value_in(row, names, layout.id_field).starts_with("#")
  }
}

pub proof fn new_entries_are_fit_to_send(listing: Listing, text: [u8], layout: Layout) {
  require is_valid_roster(text, layout, :new_roster), is_listing_in(listing, text, layout)
  claim every _, entry in listing.admitted.tenants { is_fit_to_send(entry, text, layout) }
}

// The header and each tenant's row are one line, so no quote can hide a row inside another.
pub proof fn each_row_is_one_line(text: [u8], layout: Layout, role: Role) {
  require is_valid_roster(text, layout, role)
  claim every row in filled_rows(text) {
    every cell in row { not cell.has('\n') }
  }
}

// No code is in the rows of two tenants, whatever their statuses.
pub proof fn codes_stay_reserved(
  rows: [List<List<u8>>],
  one: Int,
  other: Int,
  names: [List<u8>],
  layout: Layout,
  role: Role,
) {
  require is_good_row(rows, one, names, layout, role), is_good_row(rows, other, names, layout, role)
  claim if key_in(rows[one], names, layout.code_field)
      == key_in(rows[other], names, layout.code_field) {
    key_in(rows[one], names, layout.id_field) == key_in(rows[other], names, layout.id_field)
  }
}

// No row's tenant is left out, and nobody is made up.
pub proof fn just_the_rows_are_listed(
  id: Id,
  rows: [List<List<u8>>],
  count: Int,
  names: [List<u8>],
  layout: Layout,
) {
  require 0 <= count <= rows.size
  claim ids_in(rows, count, names, layout).has(id)
    == any at in 0..count { key_in(rows[at], names, layout.id_field) == id }
}

// Without a units line, each row is a tenant of its own.
pub proof fn rows_are_merged_only_by_units(
  rows: [List<List<u8>>],
  count: Int,
  names: [List<u8>],
  layout: Layout,
  role: Role,
) {
  require layout.units is :one_row, 0 <= count <= rows.size
  require every at in 0..count { is_good_row(rows, at, names, layout, role) }
  claim ids_in(rows, count, names, layout).size == count
  claim every at in 0..count {
    key_in(rows[at], names, layout.id_field) == ids_in(rows, count, names, layout)[at]
  }

  decreases count

  if count > 0 {
    rows_are_merged_only_by_units(rows, count - 1, names, layout, role)
  }
}
