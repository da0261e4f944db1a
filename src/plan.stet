// Works out the updates that turn one roster into another, in an order that never shares a code.
import ./roster { Code, Roster, Tenant }

pub type Action = add | change | remove

// An add or a change carries the tenant's new entry, and a remove carries their old one.
pub data Update { action: Action, tenant: Tenant }

type Planner {
  gate: Roster,  // What the controller will hold after `updates`.
  updates: List<Update>,
  waiting: Map<Code, Tenant>,  // The new entries that are still to be sent, by their codes.
}

fn Planner.send(edit self, update: Update) {
  match update.action {
    :add | :change => @gate.put(update.tenant)
    :remove => @gate.remove(update.tenant.id)
  }

  @updates.push(update)
}

// Gives a code to the tenant who is waiting for it, then gives their old code to whoever is waiting
// for that, and so on down the chain.
fn Planner.hand_on(edit self, first: Code) {
  var code = first
  while @waiting.swap_remove(code) is some(tenant) {
    previous = @gate.tenants.get(tenant.id) else {
      @send(Update { action: :add, tenant })
      return
    }

    code = previous.code
    @send(Update { action: :change, tenant })
  }
}

pub fn updates_between(before: Roster, after: Roster) -> List<Update> {
  var planner = Planner { gate: before, updates: [], waiting: Map() }
  for id, tenant in after.tenants {
    if before.tenants.get(id) != tenant { planner.waiting[tenant.code] = tenant }
  }

  // Those who have left go first, since others may be waiting for their codes.
  for id, tenant in before.tenants {
    if not after.tenants.has(id) { planner.send(Update { action: :remove, tenant }) }
  }

  // Every chain starts with a tenant whose new code is free.
  for _, tenant in after.tenants {
    if planner.gate.is_code_free_for(tenant) { planner.hand_on(tenant.code) }
  }

  // Whoever is still waiting is in a circle. Removing one member turns it into a chain, which ends
  // by adding that member back.
  for id, tenant in after.tenants {
    if planner.gate.tenants.get(id) is some(held) and held != tenant {
      freed = copy held.code
      planner.send(Update { action: :remove, tenant: held })
      planner.hand_on(freed)
    }
  }

  planner.updates
}
