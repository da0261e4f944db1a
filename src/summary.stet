// Tells the manager what an update file does, without showing any code.
import ./controller { Action, Update }
import ./listing { Listing }
import ./roster { Id }

fn count_of(action: Action, updates: [Update]) -> Text {
  updates.count(update => update.action == action).with_noun(action.name, "{action.name}s")
}

// A tenant who breaks a circle has two records, and it's the second that lets them in.
fn place_of(id: Id, updates: [Update]) -> Text {
  match updates.find_last_where(update => update.tenant.id == id) {
    none => "has no record"
    some(0) => "goes first"
    some(at) => "has to wait for their new code, and gets it in record {at + 1}"
  }
}

pub fn lines(updates: [Update], before: Listing, after: Listing, first: Id? = none) -> List<Text> {
  counts = Action.all.map(action => count_of(action, updates)).join(", ")
  var said: List<Text> = ["wrote {updates.size.with_noun("record", "records")} ({counts})"]
  for update in updates {
    if update.action is :remove and after.admitted.tenants.has(update.tenant.id) {
      id = roster.id_text(update.tenant.id)
      said.push("tenant {id} is removed and added back, to break a circle of codes")
    }
  }

  for id in after.ids {
    is_suspended = after.suspended.has(id)
    if is_suspended != before.suspended.has(id) {
      said.push(
        "tenant {roster.id_text(id)} is {if is_suspended { "suspended" } else { "restored" }}"
      )
    }
  }

  if first is some(id) {
    said.push("tenant {roster.id_text(id)} {place_of(id, updates)}")
  }

  said
}
