// Turns two rosters into the bytes that the controller reads.
import ./controller { Action, Update, has_no_early_lockout, is_sound_plan, keeps_out }
import ./field { is_printable }
import ./layout { Layout, is_in_any }
import ./listing { Listing }
import ./plan
import ./priority
import ./roster { Id }
import ./roster_rules { is_denied_in, is_fit_to_send, is_listing_in, is_valid_roster }

pub data UpdateFile { updates: List<Update>, bytes: List<u8> }

// This is kept apart from `Markers.of`, so that a slip there can't change the claim too.
pub spec fn marker_for(action: Action, layout: Layout) -> [u8] {
  match action {
    :add => layout.markers.add
    :change => layout.markers.change
    :remove => layout.markers.remove
  }
}

// The controller finds the update's marker, tenant, code and other values in their columns, and
// spaces in the rest. Nothing before the ending can pass for one, and so split the record.
pub spec fn is_record_of(record: [u8], update: Update, layout: Layout) -> Bool {
  layout.describes(update.tenant)
    and record.size == layout.length + layout.line_ending.text.size
    and record[layout.length..] == layout.line_ending.text.bytes
    and record[layout.action_field.start..layout.action_field.end]
      == marker_for(update.action, layout)
    and record[layout.id_field.start..layout.id_field.end] == update.tenant.id
    and record[layout.code_field.start..layout.code_field.end] == update.tenant.code
    and every field in layout.fields {
      record[field.start..field.end] == update.tenant.row[field.start..field.end]
    }
    and is_printable(record[..layout.length])
    and every column in 0..layout.length {
      record[column] == ' '
        or is_in_any(column, layout.fields)
        or layout.action_field.start <= column < layout.action_field.end
    }
}

// The bytes are one record for each update, in order, and nothing else.
pub spec fn spells(bytes: [u8], updates: [Update], layout: Layout) -> Bool {
  last = updates.last() else return bytes.size == 0
  start = bytes.size - layout.length - layout.line_ending.text.size
  start >= 0
    and is_record_of(bytes[start..], last, layout)
    and spells(bytes[..start], updates[..updates.size - 1], layout)
}

// In these two, `text` is the new roster's.
pub spec fn keeps_denied_out(
  updates: [Update],
  before: Listing,
  text: [u8],
  layout: Layout,
) -> Bool {
  opaque

  every id: Id {
    if is_denied_in(id, text, layout) { keeps_out(id, before.admitted, updates) }
  }
}

pub spec fn are_fit_to_send(updates: [Update], text: [u8], layout: Layout) -> Bool {
  opaque

  every update in updates {
    update.action is :remove or is_fit_to_send(update.tenant, text, layout)
  }
}

proof fn following_rows(
  updates: [Update],
  before: Listing,
  after: Listing,
  text: [u8],
  layout: Layout,
) {
  require is_valid_roster(text, layout, :new_roster), is_listing_in(after, text, layout)
  require every id in after.suspended { keeps_out(id, before.admitted, updates) }
  require every update in updates {
    update.action is :remove or after.admitted.tenants.get(update.tenant.id) == update.tenant
  }

  claim keeps_denied_out(updates, before, text, layout) and are_fit_to_send(updates, text, layout)

  roster_rules.new_entries_are_fit_to_send(after, text, layout)
}

fn record_of(update: Update, layout: Layout) -> List<u8> {
  proved require layout.describes(update.tenant)
  claim is_record_of(result, update, layout)

  var record = copy update.tenant.row
  layout.action_field.write(edit record, layout.markers.of(update.action))
  record.extend(layout.line_ending.text)
  record
}

pub fn between(before: Listing, after: Listing, layout: Layout, first: Id? = none) -> UpdateFile {
  proved require layout.describes_all(before.admitted) and layout.describes_all(after.admitted)
  claim is_sound_plan(before.admitted, after.admitted, result.updates)
  claim if plan.updates_between(before.admitted, after.admitted) returns usual {
    is_sound_plan(before.admitted, after.admitted, usual)
      and has_no_early_lockout(before.admitted, after.admitted, usual)
      and if first is some(id) {
        priority.is_put_first(id, result.updates, usual, before.admitted, after.admitted)
      } else {
        result.updates == usual
      }
  }

  claim every id in after.suspended { keeps_out(id, before.admitted, result.updates) }
  claim spells(result.bytes, result.updates, layout)
  claim every text: Text {
    if is_valid_roster(text, layout, :new_roster) and is_listing_in(after, text, layout) {
      keeps_denied_out(result.updates, before, text, layout)
        and are_fit_to_send(result.updates, text, layout)
    }
  } by {
    following_rows(result.updates, before, after, text, layout)
  }

  var updates = plan.updates_between(before.admitted, after.admitted)
  if first is some(id) {
    updates = priority.put_first(id, updates, before.admitted, after.admitted)
  }

  prove every update in updates {
    update.action is :remove or after.admitted.tenants.get(update.tenant.id) == update.tenant
  }

  var bytes = List<u8>()
  for update in updates { bytes.append(record_of(update, layout)) }

  UpdateFile { updates, bytes }
}
