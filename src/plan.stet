// Works out the updates that turn one roster into another, in an order that never shares a code.
import ./controller {
  Update, gate_after, has_no_early_lockout, has_only_circles_left, is_accepted, is_early_lockout,
  is_on_course, is_sound_plan, is_sound_so_far,
}
import ./roster { Code, Id, Roster, Tenant }

type Planner {
  start: ProofOnly<Roster>,
  goal: ProofOnly<Roster>,
  updates: List<Update>,
  gate: Roster,                // What the controller will hold after `updates`.
  waiting: Map<Code, Tenant>,  // The new entries that are still to be sent, by their codes.
}
  claim every id: Id {
    @gate.tenants.get(id) == gate_after(@start, @updates).get(id)
  }
  claim is_sound_so_far(@start, @goal, @updates)
  claim has_no_early_lockout(@start, @goal, @updates)
  claim every _, held in @gate.tenants { is_in_either(held, @start, @goal) }
  claim every update in @updates { is_in_either(update.tenant, @start, @goal) }
  claim every code, tenant in @waiting { tenant.code == code and is_unsent(tenant, @gate, @goal) }
  claim every id, tenant in @goal.tenants {
    @gate.tenants.get(id) == tenant or @waiting.get(tenant.code) == tenant
  }

pub spec fn is_in_either(tenant: Tenant, start: Roster, goal: Roster) -> Bool {
  start.tenants.get(tenant.id) == tenant or goal.tenants.get(tenant.id) == tenant
}

spec fn is_unsent(tenant: Tenant, gate: Roster, goal: Roster) -> Bool {
  goal.tenants.get(tenant.id) == tenant and gate.tenants.get(tenant.id) != tenant
}

spec fn Planner.is_between(self, start: Roster, goal: Roster) -> Bool {
  identical(@start, start) and identical(@goal, goal)
}

// Somebody is waiting for this code, and nobody else holds it.
spec fn Planner.is_ready(self, code: Code) -> Bool {
  @waiting.get(code) is some(tenant)
    and (not @gate.holders.has(code) or @gate.holders.get(code) == tenant.id)
}

// Every entry at the gate is as it was in `earlier`, or else is the final one.
spec fn Planner.has_only_advanced(self, earlier: Roster) -> Bool {
  every id: Id {
    @gate.tenants.get(id) == earlier.tenants.get(id)
      or @gate.tenants.get(id) == @goal.tenants.get(id)
  }
}

fn Planner.new(start: Roster, goal: Roster) -> Planner {
  claim result.is_between(start, goal) and identical(result.gate, start)

  var waiting = Map<Code, Tenant>()
  for id, tenant in goal.tenants {
    invariant every code, entry in waiting { entry.code == code and is_unsent(entry, start, goal) }
    invariant every other, entry in goal.tenants {
      _rest.has(other) or start.tenants.get(other) == entry or waiting.get(entry.code) == entry
    }

    if start.tenants.get(id) != tenant { waiting[tenant.code] = tenant }
  }

  Planner { start: proof_only(start), goal: proof_only(goal), updates: [], gate: start, waiting }
}

fn Planner.send(edit self, take update: Update) {
  proved require update.action is :remove or @gate.is_code_free_for(update.tenant)
  proved require is_accepted(gate_after(@start, @updates), update)
  proved require is_on_course(gate_after(@start, @updates), @goal, update)
  proved require not is_early_lockout(gate_after(@start, @updates), @goal, update)
  claim @is_between(old @start, old @goal)
  spec sent = old update
  claim every id: Id {
    @gate.tenants.get(id)
      == if id != sent.tenant.id {
        (old @gate).tenants.get(id)
      } else if sent.action is :remove {
        none
      } else {
        sent.tenant
      }
  }

  match update.action {
    :add | :change => {
      @gate.put(update.tenant)
      @waiting.swap_remove(update.tenant.code)
    }
    :remove => @gate.remove(update.tenant.id)
  }

  @updates.push(update)
}

// Gives a code to the tenant who is waiting for it, then gives their old code to whoever is waiting
// for that, and so on down the chain.
fn Planner.hand_on(edit self, first: Code) {
  proved require not @waiting.has(first) or @is_ready(first)
  claim @is_between(old @start, old @goal)
  claim @has_only_advanced(old @gate)
  claim every other: Code {
    if @is_ready(other) { other != first and (old self).is_ready(other) }
  }

  var code = first
  while @waiting.get(code) is some(tenant) {
    decreases @waiting.size
    invariant @is_between(old @start, old @goal)
    invariant not @waiting.has(code) or @is_ready(code)
    invariant code == first or not @waiting.has(first)
    invariant @has_only_advanced(old @gate)
    invariant every other: Code {
      if @is_ready(other) { other == code or (old self).is_ready(other) }
    }

    previous = @gate.tenants.get(tenant.id) else {
      @send(Update { action: :add, tenant })
      return
    }

    code = previous.code
    @send(Update { action: :change, tenant })
  }
}

// Removes a member of a circle, which turns it into a chain that ends by adding them back.
fn Planner.break_circle(edit self, take member: Tenant) {
  proved require @gate.tenants.get(member.id) == member and @goal.tenants.get(member.id) != member
  proved require every id, _ in @gate.tenants { @goal.tenants.has(id) }
  proved require every code: Code { not @is_ready(code) }
  claim @is_between(old @start, old @goal)
  claim every code: Code { not @is_ready(code) }
  claim every id, held in @gate.tenants {
    @goal.tenants.get(id) == held or (id != (old member).id and (old @gate).tenants.get(id) == held)
  }

  // No code is ready, so each tenant who's waiting is blocked by the holder of their new code.
  prove every id, tenant in @goal.tenants {
    @gate.tenants.get(id) == tenant
      or (not @is_ready(tenant.code)
        and @gate.holders.get(tenant.code) is some(other)
        and other != id
        and gate_after(@start, @updates).get(other) is some(held)
        and held.code == tenant.code)
  }

  prove has_only_circles_left(gate_after(@start, @updates), @goal)
  @send(Update { action: :remove, tenant: member })
  prove every code: Code { code == member.code or not @is_ready(code) }
  @hand_on(member.code)
}

// Takes time in proportion to the rosters' size, however long the chains and circles are.
pub fn updates_between(before: Roster, after: Roster) -> List<Update> {
  claim is_sound_plan(before, after, result) and has_no_early_lockout(before, after, result)
  claim every update in result { is_in_either(update.tenant, before, after) }
  claim terminates

  var planner = Planner.new(before, after)

  // Those who have left go first, since others may be waiting for their codes.
  for id, tenant in before.tenants {
    invariant planner.is_between(before, after)
    invariant every other: Id {
      planner.gate.tenants.get(other)
        == if _rest.has(other) or after.tenants.has(other) {
          before.tenants.get(other)
        } else {
          none
        }
    }

    if not after.tenants.has(id) { planner.send(Update { action: :remove, tenant }) }
  }

  // Every chain starts with a tenant whose new code is free.
  for _, tenant in after.tenants {
    invariant planner.is_between(before, after)
    invariant every id, _ in planner.gate.tenants { after.tenants.has(id) }
    invariant every id, entry in after.tenants { _rest.has(id) or not planner.is_ready(entry.code) }

    if planner.gate.is_code_free_for(tenant) { planner.hand_on(tenant.code) }
  }

  // Whoever is still waiting is in a circle.
  for id, tenant in after.tenants {
    invariant planner.is_between(before, after)
    invariant every code: Code { not planner.is_ready(code) }
    invariant every other, held in planner.gate.tenants {
      after.tenants.get(other) is some(entry) and (_rest.has(other) or held == entry)
    }

    if planner.gate.tenants.get(id) is some(held) and held != tenant { planner.break_circle(held) }
  }

  // Nobody is missing either: everyone at the gate now has their new code, so a missing tenant's
  // code would be free, and would have been handed on.
  prove every id, tenant in after.tenants {
    not planner.is_ready(tenant.code) and planner.gate.tenants.get(id) == tenant
  }

  planner.updates
}
