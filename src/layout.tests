fn columns(name: Str, start: Size, end: Size) -> Field {
  Field { name, start, end, alignment: :right, pad: '0' }
}

fn markers(add: Str, change: Str, remove: Str) -> Markers {
  Markers { add: copy add.bytes, change: copy change.bytes, remove: copy remove.bytes }
}

fn basic_fields() -> List<Field> {
  [columns("code", 6, 10), columns("action", 0, 2), columns("tenant", 2, 5)]
}

fn layout_of(chosen: Markers, all_fields: [Field]) -> Layout {
  Layout(Settings { length: 12, line_ending: :lf, markers: chosen, all_fields, keys: "123" })
}

fn with_fields(fields: [Field]) -> Layout { layout_of(markers("A", "C", "D"), fields) }

fn with_markers(chosen: Markers) -> Layout { layout_of(chosen, basic_fields()) }

test "a tenant's values go in their columns, and the gaps are spaces" {
  expect with_fields(basic_fields()).tenant(["123", "7"])
    == Tenant { id: copy "007".bytes, code: copy "0123".bytes, row: copy "  007 0123  ".bytes }
}

test "a value that doesn't fit is refused by its field's name" {
  expect with_fields(basic_fields()).tenant(["123", "1000"]) fails BadValue {
    name: "tenant",
    misfit: :too_wide(4, 3),
  }
}

test "the action, the tenant and the code each need a field" {
  name = each("action", "tenant", "code")
  expect with_fields(basic_fields().filter(field => field.name != name)) fails Flaw.missing_field(
    name
  )
}

test "fields have to be apart, inside the record and named once" {
  expect with_fields(basic_fields() + [columns("unit", 10, 12)]).fields.size == 3
  expect with_fields(basic_fields() + [columns("unit", 10, 13)]) fails :past_end("unit", 12)
  expect with_fields(basic_fields() + [columns("unit", 9, 12)]) fails :overlap("code", "unit")
  expect with_fields(basic_fields() + [columns("unit", 1, 2)]) fails :overlap("action", "unit")
  expect with_fields(basic_fields() + [columns("code", 10, 12)]) fails :repeated_field("code")
}

test "markers are padded, and have to fit and differ" {
  expect with_markers(markers("1", "2", "30")).markers == markers("01", "02", "30")
  expect with_markers(markers("A", "C", "DEL")) fails :bad_marker(:remove, :too_wide(3, 2))
  expect with_markers(
    each(markers("1", "01", "2"), markers("1", "2", "1"), markers("2", "1", "1"))
  ) fails :same_markers
}
