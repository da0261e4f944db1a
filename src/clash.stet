// The rules between a roster's row and an earlier one that has the same tenant or the same code.
import ./field { Field }
import ./layout { Layout }
import ./roster { Tenant }

pub type Clash = repeated_tenant | differing_value(name: Text) | shared_code

pub fn Clash.message(self, earlier_line: Size) -> Text {
  match self {
    :repeated_tenant => "the tenant is the same as on line {earlier_line}"
    :differing_value(name) =>
      "the {name} differs from the tenant's first row, on line {earlier_line}"
    :shared_code => "the code is the same as on line {earlier_line}"
  }
}

// Judges a row that isn't its tenant's first. `agrees_in` is given one of the layout's fields and
// its position, and says whether the two rows have the same padded value there.
pub fn check_later_row(layout: Layout, agrees_in: fn(Field, Size) -> Bool) {
  if layout.units is :one_row { fail Clash.repeated_tenant }
  for at, field in layout.fields {
    if layout.may_differ_in(field) { continue }
    if not agrees_in(field, at) { fail Clash.differing_value(field.name) }
  }
}

// Judges a row that isn't the first with its code. `holder` is the id in that first one, or none if
// it has no usable id.
pub fn check_repeated_code(tenant: Tenant, holder: [u8]?) {
  if holder != tenant.id { fail Clash.shared_code }
}
