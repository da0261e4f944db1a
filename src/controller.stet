// What the controller does with updates, and what makes a list of them right. The claims elsewhere
// are written in these terms.
import ./roster { Id, Roster, Tenant }

pub type Action = add | change | remove

// An add or a change carries the tenant's new entry, and a remove carries their old one.
pub data Update { action: Action, tenant: Tenant }

// Returns what the controller holds once it has applied these updates, one at a time.
pub spec fn gate_after(start: Roster, updates: [Update]) -> SpecMap<Id, Tenant> {
  update = updates.last() else return SpecMap.of(start.tenants)
  gate = gate_after(start, updates[..updates.size - 1])
  match update.action {
    :add | :change => gate.with_entry(update.tenant.id, update.tenant)
    :remove => gate.without(update.tenant.id)
  }
}

pub spec fn shares_no_code(gate: SpecMap<Id, Tenant>) -> Bool {
  every first: Id, second: Id {
    if gate.get(first) is some(one) and gate.get(second) is some(other) {
      first == second or one.code != other.code
    }
  }
}

// Only a tenant that the controller doesn't have can be added, and only one it has can be changed
// or removed.
pub spec fn is_accepted(gate: SpecMap<Id, Tenant>, update: Update) -> Bool {
  (update.action is :add) == not gate.has(update.tenant.id)
}

// An update never touches an entry that's right, and never writes one that's wrong.
pub spec fn is_on_course(gate: SpecMap<Id, Tenant>, goal: Roster, update: Update) -> Bool {
  id = update.tenant.id
  gate.get(id) != goal.tenants.get(id) and match update.action {
    :add | :change => goal.tenants.get(id) == update.tenant
    :remove => gate.get(id) == update.tenant
  }
}

// Every saved file meets this. It's rules 1 to 3 of NOTES.md, and the part of rule 4 about entries
// that are never touched.
pub spec fn is_sound_plan(start: Roster, goal: Roster, updates: [Update]) -> Bool {
  is_sound_so_far(start, goal, updates)
    and every id: Id { gate_after(start, updates).get(id) == goal.tenants.get(id) }
}

pub spec fn is_sound_so_far(start: Roster, goal: Roster, updates: [Update]) -> Bool {
  every at, update in updates {
    is_accepted(gate_after(start, updates[..at]), update)
      and is_on_course(gate_after(start, updates[..at]), goal, update)
      and shares_no_code(gate_after(start, updates[..at + 1]))
  }
}

// Those who left are gone, and everyone whose entry is still wrong needs a code that somebody else
// holds. That can only be if they all stand in circles.
pub spec fn has_only_circles_left(gate: SpecMap<Id, Tenant>, goal: Roster) -> Bool {
  (every id: Id {
    if gate.has(id) { goal.tenants.has(id) }
  })
    and every id, tenant in goal.tenants {
      gate.get(id) == tenant or any other: Id {
        other != id and gate.get(other) is some(held) and held.code == tenant.code
      }
    }
}

// The update removes a tenant who stays, while there's more than circles left to update.
pub spec fn is_early_lockout(gate: SpecMap<Id, Tenant>, goal: Roster, update: Update) -> Bool {
  update.action is :remove
    and goal.tenants.has(update.tenant.id)
    and not has_only_circles_left(gate, goal)
}

// The rest of rule 4: a tenant who stays is locked out only to break a circle. The usual order
// meets this too. A saved file needn't, since --first may move a whole circle to the front.
pub spec fn has_no_early_lockout(start: Roster, goal: Roster, updates: [Update]) -> Bool {
  every at, update in updates {
    not is_early_lockout(gate_after(start, updates[..at]), goal, update)
  }
}

// Rule 9 of NOTES.md, for one tenant.
pub spec fn keeps_out(id: Id, start: Roster, updates: [Update]) -> Bool {
  (every update in updates { update.action is :remove or update.tenant.id != id })
    and not gate_after(start, updates).has(id)
}
