// The shape of the controller's records. A Layout can only be made if it's sound.
import ./controller { Action }
import ./field { Field, Misfit, is_printable }
import ./roster { Roster, Tenant }

// The fields that every layout has. Any other is copied from the roster's column of that name.
pub const action_name = "action"
pub const id_name = "tenant"
pub const code_name = "code"

// Every tenant is held as a whole record, so a mistyped length could use up the memory.
pub const max_length = 10_000
pub type Length = Int where 1 <= it <= max_length

pub table LineEnding | text: Str {
  crlf               | "\r\n"
  lf                 | "\n"
  cr                 | "\r"
  nothing            | ""
}

pub data Markers { add: List<u8>, change: List<u8>, remove: List<u8> }

pub fn Markers.of(self, action: Action) -> [u8] {
  match action {
    :add => @add
    :change => @change
    :remove => @remove
  }
}

// Whether a tenant may have several rows, and the one field that those needn't agree in.
pub type Units = one_row | all_alike | differing_in(name: Text)

pub type Verdict = allow | deny

// The rosters' column of statuses, and what each one means. All of them are in lowercase.
pub data Statuses { column: Text, verdicts: Map<List<u8>, Verdict> }

// What a Layout is made from, with the default of each setting that has one. The shape of a record
// has none, since a wrong guess at it would go unnoticed until it reached the controller.
pub data Settings {
  length: Length,
  line_ending: LineEnding,
  markers: Markers,
  all_fields: List<Field>,
  keys: Text = "0123456789",
  shortest: Size = 1,
  units: Units = :one_row,
  statuses: Statuses? = none,
}

// `fields` are those that a roster fills, so they leave out the action. `markers` are padded.
pub type Layout {
  pub readonly length: Length,
  pub readonly line_ending: LineEnding,
  pub readonly markers: Markers,
  pub readonly action_field: Field,
  pub readonly id_field: Field,
  pub readonly code_field: Field,
  pub readonly fields: List<Field>,
  pub readonly keys: List<u8>,  // Those on the keypad.
  pub readonly units: Units,
  pub readonly statuses: Statuses?,
  pub readonly shortest: Size,  // The fewest characters in a new code, before it's padded.
}
  claim @fields.has(@id_field) and @id_field.name == id_name
  claim @fields.has(@code_field) and @code_field.name == code_name
  claim have_own_names(@fields) and @action_field.name == action_name
  claim are_apart(@fields, @length) and @action_field.end <= @length
  claim every field in @fields { is_apart(field, @action_field) }
  claim every action: Action { @markers.of(action).size == @action_field.width() }
  claim every action: Action { is_printable(@markers.of(action)) }
  claim @markers.add != @markers.change and @markers.add != @markers.remove
  claim @markers.change != @markers.remove
  claim can_vary(@units, @fields)
  claim 1 <= @shortest <= @code_field.width()

pub spec fn is_apart(one: Field, other: Field) -> Bool {
  one.end <= other.start or other.end <= one.start
}

pub spec fn are_apart(fields: [Field], length: Int) -> Bool {
  every at, field in fields {
    field.end <= length and every earlier in 0..at { is_apart(fields[earlier], field) }
  }
}

pub spec fn have_own_names(fields: [Field]) -> Bool {
  every at, field in fields {
    every earlier in 0..at { fields[earlier].name != field.name }
  }
}

pub spec fn can_mark(field: Field, markers: Markers) -> Bool {
  field.can_hold(markers.add)
    and field.can_hold(markers.change)
    and field.can_hold(markers.remove)
    and field.cell_for(markers.add) != field.cell_for(markers.change)
    and field.cell_for(markers.add) != field.cell_for(markers.remove)
    and field.cell_for(markers.change) != field.cell_for(markers.remove)
}

pub spec fn can_vary(units: Units, fields: [Field]) -> Bool {
  :differing_in(name) = units else return true
  name != action_name
    and name != id_name
    and name != code_name
    and any field in fields { field.name == name }
}

pub spec fn has_own_column(statuses: Statuses?, fields: [Field]) -> Bool {
  given = statuses else return true
  every field in fields { field.name != given.column }
}

pub spec fn fits_code(size: Int, fields: [Field]) -> Bool {
  any field in fields {
    field.name == code_name and 1 <= size <= field.end - field.start
  }
}

pub spec fn Settings.are_sound(self) -> Bool {
  are_apart(@all_fields, @length)
    and have_own_names(@all_fields)
    and (any field in @all_fields { field.name == id_name })
    and (any field in @all_fields { field.name == code_name })
    and (any field in @all_fields { field.name == action_name and can_mark(field, @markers) })
    and can_vary(@units, @all_fields)
    and has_own_column(@statuses, @all_fields)
    and fits_code(@shortest, @all_fields)
}

// The layout has exactly these fields.
pub spec fn Layout.has_fields(self, all_fields: [Field]) -> Bool {
  all_fields.has(@action_field) and @fields == all_fields.filter(field => field.name != action_name)
}

pub type Flaw =
  | missing_field(name: Text)
  | repeated_field(name: Text)
  | past_end(name: Text, length: Size)
  | overlap(first: Text, second: Text)
  | bad_marker(action: Action, misfit: Misfit)
  | same_markers
  | fixed_field(name: Text)
  | unknown_field(name: Text)
  | status_is_field(name: Text)
  | bad_shortest(width: Size)

Flaw is Shown {
  fn text(self) -> Text {
    match self {
      :missing_field(name) => "there's no field named {name}"
      :repeated_field(name) => "there are two fields named {name}"
      :past_end(name, length) => "field {name} goes past the record's last column, {length}"
      :overlap(first, second) => "fields {first} and {second} overlap"
      :bad_marker(action, misfit) => "the marker for {action.name} {misfit}"
      :same_markers => "two of the markers are the same once they're padded"
      :fixed_field(name) => "units can't name the {name}, since a tenant has only one"
      :unknown_field(name) => "units names {name}, which isn't a field"
      :status_is_field(name) => "the status column, {name}, is also a field"
      :bad_shortest(width) => "shortest has to be from 1 to the code field's width, {width}"
    }
  }
}

fn check_positions(fields: [Field], length: Size) {
  claim succeeds == (are_apart(fields, length) and have_own_names(fields))

  for at, field in fields {
    if field.end > length { fail Flaw.past_end(field.name, length) }
    for earlier in fields[..at] {
      if earlier.name == field.name { fail Flaw.repeated_field(field.name) }
      if earlier.overlaps(field) { fail Flaw.overlap(earlier.name, field.name) }
    }
  }
}

fn position_of(fields: [Field], name: Str) -> Size {
  fields.find_where(field => field.name == name) else fail Flaw.missing_field(name)
}

fn padded_marker(field: Field, markers: Markers, action: Action) -> List<u8> {
  field.padded(markers.of(action)) catch misfit { fail Flaw.bad_marker(action, misfit) }
}

fn check_units(units: Units, fields: [Field]) {
  claim succeeds == can_vary(units, fields)

  :differing_in(name) = units else return
  if name == action_name or name == id_name or name == code_name { fail Flaw.fixed_field(name) }
  if not fields.any(field => field.name == name) { fail Flaw.unknown_field(name) }
}

pub fn Layout.new(settings: Settings) -> Layout {
  claim succeeds == settings.are_sound()
  claim if succeeds {
    result.length == settings.length
      and result.line_ending == settings.line_ending
      and result.has_fields(settings.all_fields)
      and result.keys == settings.keys.bytes
      and result.units == settings.units
      and identical(result.statuses, settings.statuses)
      and result.shortest == settings.shortest
  }

  claim if succeeds {
    result.action_field.is_cell_for(result.markers.add, settings.markers.add)
      and result.action_field.is_cell_for(result.markers.change, settings.markers.change)
      and result.action_field.is_cell_for(result.markers.remove, settings.markers.remove)
  }

  Settings { length, line_ending, markers, all_fields, keys, shortest, units, statuses } = settings
  check_positions(all_fields, length)
  var fields = copy all_fields
  action_field = fields.remove(position_of(fields, action_name))
  id_field = fields[position_of(fields, id_name)]
  code_field = fields[position_of(fields, code_name)]

  add = padded_marker(action_field, markers, :add)
  change = padded_marker(action_field, markers, :change)
  remove = padded_marker(action_field, markers, :remove)
  if add == change or add == remove or change == remove { fail Flaw.same_markers }
  check_units(units, all_fields)
  if statuses is some(given) and all_fields.any(field => field.name == given.column) {
    fail Flaw.status_is_field(given.column)
  }

  if not (1 <= shortest <= code_field.width()) { fail Flaw.bad_shortest(code_field.width()) }

  Layout {
    length,
    line_ending,
    markers: Markers { add, change, remove },
    action_field,
    id_field,
    code_field,
    fields,
    keys: keys.bytes,
    units,
    statuses,
    shortest,
  }
}

pub spec fn is_in_any(column: Int, fields: [Field]) -> Bool {
  any field in fields { field.start <= column < field.end }
}

// The tenant's id and code are the ones that the controller will find in their row, which has only
// spaces outside its fields.
pub spec fn Layout.describes(self, tenant: Tenant) -> Bool {
  tenant.row.size == @length
    and tenant.id == tenant.row[@id_field.start..@id_field.end]
    and tenant.code == tenant.row[@code_field.start..@code_field.end]
    and is_printable(tenant.row)
    and every column, byte in tenant.row { byte == ' ' or is_in_any(column, @fields) }
}

pub spec fn Layout.describes_all(self, roster: Roster) -> Bool {
  every _, tenant in roster.tenants { @describes(tenant) }
}

pub spec fn Layout.has_keys_for(self, value: [u8]) -> Bool {
  every byte in value { @keys.has(byte) }
}

pub data BadValue { name: Text, misfit: Misfit }

// Makes a tenant from a value for each of `fields`. Columns that no field takes are spaces.
pub fn Layout.tenant(self, values: [Text]) -> Tenant {
  require values.size == @fields.size
  claim succeeds == every at, field in @fields { field.can_hold(values[at]) }
  claim if succeeds { @describes(result) }
  claim if succeeds {
    every at, field in @fields {
      field.is_cell_for(result.row[field.start..field.end], values[at])
    }
  }

  var row = List.filled(@length, u8(' '))
  for at, field in @fields {
    cell = field.padded(values[at]) catch misfit { fail BadValue { name: field.name, misfit } }
    field.write(edit row, cell)
  }

  Tenant { id: @id_field.cell_in(row), code: @code_field.cell_in(row), row }
}

// Returns true if the rows of one tenant needn't agree in this field.
pub fn Layout.may_differ_in(self, field: Field) -> Bool {
  @units is :differing_in(name) and name == field.name
}

pub fn Layout.has_lower_unit(self, one: Tenant, other: Tenant) -> Bool {
  @fields.any(
    field => @may_differ_in(field) and field.cell_in(one.row).less(field.cell_in(other.row))
  )
}
