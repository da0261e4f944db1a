// Why `collect` can judge a row by its tenant's entry, though the rules speak of their first row.
part of roster_file

spec fn are_alike(one: Tenant, other: Tenant, layout: Layout) -> Bool {
  layout.describes(one) and layout.describes(other) and every field in layout.fields {
    is_unit_field(field, layout)
      or one.row[field.start..field.end] == other.row[field.start..field.end]
  }
}

spec fn is_lower(one: Tenant, other: Tenant, layout: Layout) -> Bool {
  layout.describes(one) and layout.describes(other) and any field in layout.fields {
    is_unit_field(field, layout)
      and one.row[field.start..field.end].less(other.row[field.start..field.end])
  }
}

// The entry has all of the row's values, apart from its unit, which is no lower than the entry's.
spec fn stands_for(entry: Tenant, row: [List<u8>], names: [List<u8>], layout: Layout) -> Bool {
  opaque

  layout.describes(entry) and every field in layout.fields {
    (value, cell) = (value_in(row, names, field), entry.row[field.start..field.end])
    if is_unit_field(field, layout) {
      not field.cell_for(value).less(cell)
    } else {
      field.can_hold(value) and field.cell_for(value) == cell
    }
  }
}

spec fn has_keys_of(tenant: Tenant, row: [List<u8>], names: [List<u8>], layout: Layout) -> Bool {
  key_in(row, names, layout.id_field) == tenant.id
    and key_in(row, names, layout.code_field) == tenant.code
}

spec fn is_read_from(tenant: Tenant, row: [List<u8>], names: [List<u8>], layout: Layout) -> Bool {
  is_tenant_in(tenant, row, names, layout)
    and has_keys_of(tenant, row, names, layout)
    and every field in layout.fields { field.can_hold(value_in(row, names, field)) }
}

// Each entry is from one of the first `count` rows, and each of those has an entry that stands for
// it.
spec fn sums_up(
  roster: Roster,
  rows: [List<List<u8>>],
  count: Int,
  names: [List<u8>],
  layout: Layout,
) -> Bool {
  opaque

  0 <= count <= rows.size
    and (every _, entry in roster.tenants {
      any at in 0..count { is_read_from(entry, rows[at], names, layout) }
    })
    and every at in 0..count {
      key_in(rows[at], names, layout.id_field) is some(id)
        and roster.tenants.get(id) is some(entry)
        and has_keys_of(entry, rows[at], names, layout)
        and stands_for(entry, rows[at], names, layout)
    }
}

proof fn agreeing(
  tenant: Tenant,
  entry: Tenant,
  row: [List<u8>],
  first: [List<u8>],
  names: [List<u8>],
  layout: Layout,
) {
  require is_read_from(tenant, row, names, layout), stands_for(entry, first, names, layout)
  claim agrees_with(first, row, names, layout) == are_alike(tenant, entry, layout)
}

proof fn judging_tenant(
  roster: Roster,
  tenant: Tenant,
  rows: [List<List<u8>>],
  at: Int,
  names: [List<u8>],
  layout: Layout,
) {
  require 0 <= at < rows.size,
    sums_up(roster, rows, at, names, layout),
    is_read_from(tenant, rows[at], names, layout)
  claim suits_tenant(rows, at, names, layout)
    == if roster.tenants.get(tenant.id) is some(entry) {
      layout.units is not :one_row and are_alike(tenant, entry, layout)
    } else {
      true
    }

  if first_with(tenant.id, rows, names, layout.id_field) is some(first) {
    if roster.tenants.get(tenant.id) is some(entry) {
      agreeing(tenant, entry, rows[at], rows[first], names, layout)
    }
  }
}

proof fn judging_code(
  roster: Roster,
  tenant: Tenant,
  rows: [List<List<u8>>],
  at: Int,
  names: [List<u8>],
  layout: Layout,
) {
  require 0 <= at < rows.size,
    sums_up(roster, rows, at, names, layout),
    has_keys_of(tenant, rows[at], names, layout)
  claim has_own_code(rows, at, names, layout)
    == every id, other in roster.tenants { id == tenant.id or other.code != tenant.code }

  if first_with(tenant.code, rows, names, layout.code_field) is some(first) {
    if first < at {
      // The first row's tenant still holds the code, and a roster has only one holder for each.
      prove key_in(rows[first], names, layout.id_field) is some(id)
        and roster.tenants.get(id) is some(holder)
        and holder.code == tenant.code
    }
  }
}

proof fn standing_for_own(tenant: Tenant, row: [List<u8>], names: [List<u8>], layout: Layout) {
  require is_read_from(tenant, row, names, layout)
  claim stands_for(tenant, row, names, layout)
}

proof fn standing_for_higher(
  lower: Tenant,
  higher: Tenant,
  row: [List<u8>],
  names: [List<u8>],
  layout: Layout,
) {
  require are_alike(lower, higher, layout), not is_lower(higher, lower, layout)
  require stands_for(higher, row, names, layout)
  claim stands_for(lower, row, names, layout) and lower.code == higher.code
}

// Only one field is the unit.
proof fn lower_one_way(one: Tenant, other: Tenant, layout: Layout) {
  claim not (is_lower(one, other, layout) and is_lower(other, one, layout))
}

proof fn keeping_entry(
  roster: Roster,
  tenant: Tenant,
  entry: Tenant,
  rows: [List<List<u8>>],
  at: Int,
  names: [List<u8>],
  layout: Layout,
) {
  require 0 <= at < rows.size,
    sums_up(roster, rows, at, names, layout),
    is_read_from(tenant, rows[at], names, layout)
  require roster.tenants.get(tenant.id) == entry,
    are_alike(tenant, entry, layout),
    not is_lower(tenant, entry, layout)
  claim sums_up(roster, rows, at + 1, names, layout)
}

proof fn putting_entry(
  before: Roster,
  after: Roster,
  tenant: Tenant,
  rows: [List<List<u8>>],
  at: Int,
  names: [List<u8>],
  layout: Layout,
) {
  require 0 <= at < rows.size,
    sums_up(before, rows, at, names, layout),
    is_read_from(tenant, rows[at], names, layout)
  require if before.tenants.get(tenant.id) is some(entry) {
    are_alike(tenant, entry, layout) and is_lower(tenant, entry, layout)
  }

  require after.tenants.get(tenant.id) == tenant
  require every id: Id {
    id == tenant.id or after.tenants.get(id) == before.tenants.get(id)
  }

  claim sums_up(after, rows, at + 1, names, layout)

  standing_for_own(tenant, rows[at], names, layout)
  if before.tenants.get(tenant.id) is some(entry) {
    lower_one_way(tenant, entry, layout)
    prove every done in 0..at {
      if stands_for(entry, rows[done], names, layout) {
        stands_for(tenant, rows[done], names, layout) and tenant.code == entry.code
      }
    } by {
      standing_for_higher(tenant, entry, rows[done], names, layout)
    }
  }
}

proof fn finished_entries(
  roster: Roster,
  rows: [List<List<u8>>],
  names: [List<u8>],
  layout: Layout,
) {
  require sums_up(roster, rows, rows.size, names, layout)
  claim every _, entry in roster.tenants { is_entry_in(entry, rows, names, layout) }
}
