// Tells the manager what an update file does, without showing any code.
import ./controller { Action, Update }
import ./roster { Roster }

fn count_of(action: Action, updates: [Update]) -> Text {
  updates.count(update => update.action == action).with_noun(action.name, "{action.name}s")
}

pub fn lines(updates: [Update], after: Roster) -> List<Text> {
  counts = Action.all.map(action => count_of(action, updates)).join(", ")
  var said: List<Text> = ["wrote {updates.size.with_noun("record", "records")} ({counts})"]
  for update in updates {
    if update.action is :remove and after.tenants.has(update.tenant.id) {
      id = roster.id_text(update.tenant.id)
      said.push("tenant {id} is removed and added back, to break a circle of codes")
    }
  }

  said
}
