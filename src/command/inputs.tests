// The rosters and layouts that several of this folder's files start from.
import ../samples { status_lines }

// A layout that has only the required fields. `settings` has to give its length.
pub fn layout_with(settings: Str) -> Text {
  """
    {settings}
    ending lf
    marker add A
    marker change C
    marker remove D
    field action 1-1 left space
    field tenant 3-7 right 0
    field code 9-14 right 0
    """
}

// A controller that has only ids and codes.
pub const codes_layout = layout_with("length 14")
pub const codes_header = "tenant,code\n"
pub const two_codes = "{codes_header}101,234200\n102,481516\n"

// Gives tenant 101 the code 500001, and so on.
pub fn numbered_rows(first: Int, last: Int) -> Text {
  var rows = ""
  for number in first..=last { rows.add("{100 + number},{500_000 + number}\n") }
  rows
}

pub fn numbered_roster(size: Int) -> Text { codes_header + numbered_rows(1, size) }

// A controller that also has a unit for each tenant.
pub const unit_field = "field unit 16-19 left space"
pub const unit_layout = layout_with("length 19\n{unit_field}")
pub const three_units = "tenant,code,unit\n101,111111,A1\n102,222222,A2\n103,333333,A3\n"

// A controller whose tenants may have several units, and may be suspended.
pub const export_layout = layout_with("length 19\n{unit_field}\nunits unit\n{status_lines}")

// A roster as the office exports it, with a row for each unit.
pub fn export_of(rows: Str) -> Text { "tenant,code,unit,account status\n{rows}" }

pub const old_export = export_of(
  "101,481516,A1,current\n102,234200,A2,current\n103,907700,B7,overdue\n"
    + "104,550132,C1,current\n105,660218,C4,current\n106,713355,C9,overdue\n"
)

pub const new_export = export_of(
  "101,481516,A7,current\n102,234200,A2,overdue\n103,907700,B7,current\n"
    + "104,550132,C1,current\n105,660218,C4,in lien\n106,713355,C9,overdue\n"
)

// The controller of README.md's first example. Its layout doesn't use the note.
pub const yard_layout: Str = embed "../../example/layout.txt"
pub const yard_header = "tenant,code,unit,name,note\n"
pub const yard = "{yard_header}101,111111,A1,Ada,x\n102,222222,A2,Ben,y\n103,333333,A3,Cy,z\n"
pub const next_yard = yard.replace("103", "104")  // A newcomer gets the code of a leaver.
