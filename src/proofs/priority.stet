// Why a chain's records can be moved to the front. A record touches one tenant, so each goes
// through the same entries as before. And no code passes from outside the chain into it, so the
// chain can finish while the others haven't begun.
part of priority

proof fn one_more(done: [Update], update: Update, before: Roster, after: Roster) {
  claim is_sound_so_far(before, after, done + [update])
    == (is_sound_so_far(before, after, done)
      and is_accepted(gate_after(before, done), update)
      and is_on_course(gate_after(before, done), after, update)
      and shares_no_code(gate_after(before, done + [update])))
}

proof fn entries_are_old_or_new(updates: [Update], before: Roster, after: Roster) {
  require is_sound_so_far(before, after, updates)
  claim every id: Id {
    if gate_after(before, updates).get(id) is some(held) {
      before.tenants.get(id) == held or after.tenants.get(id) == held
    }
  }

  decreases updates.size

  if updates.last() is some(last) {
    earlier = updates[..updates.size - 1]
    entries_are_old_or_new(earlier, before, after)
  }
}

// The chain's records can be sent while everyone else still has their old entry.
proof fn sending_chain(chain: [Id], updates: [Update], before: Roster, after: Roster) {
  require is_self_contained(chain, before, after), is_sound_so_far(before, after, updates)
  claim every id: Id {
    gate_after(before, records_for(chain, updates)).get(id)
      == if chain.has(id) { gate_after(before, updates).get(id) } else { before.tenants.get(id) }
  }

  claim is_sound_so_far(before, after, records_for(chain, updates))
  decreases updates.size

  if updates.last() is some(last) {
    earlier = updates[..updates.size - 1]
    prove updates == earlier + [last]
    one_more(earlier, last, before, after)
    sending_chain(chain, earlier, before, after)
    if chain.has(last.tenant.id) {
      done = records_for(chain, earlier)
      entries_are_old_or_new(updates, before, after)
      prove every id: Id {
        gate_after(before, done + [last]).get(id)
          == if chain.has(id) {
            gate_after(before, updates).get(id)
          } else {
            before.tenants.get(id)
          }
      }

      prove shares_no_code(gate_after(before, done + [last]))
    }
  }
}

// The other records can be sent once `front` has given everyone in the chain their new entry.
proof fn sending_rest(
  chain: [Id],
  front: [Update],
  updates: [Update],
  before: Roster,
  after: Roster,
) {
  require is_self_contained(chain, before, after), is_sound_so_far(before, after, updates)
  require is_sound_so_far(before, after, front)
  require every id: Id {
    gate_after(before, front).get(id)
      == if chain.has(id) { after.tenants.get(id) } else { before.tenants.get(id) }
  }

  claim every id: Id {
    gate_after(before, front + records_not_for(chain, updates)).get(id)
      == if chain.has(id) { after.tenants.get(id) } else { gate_after(before, updates).get(id) }
  }

  claim is_sound_so_far(before, after, front + records_not_for(chain, updates))
  decreases updates.size

  if updates.last() is some(last) {
    earlier = updates[..updates.size - 1]
    sending_rest(chain, front, earlier, before, after)
    if not chain.has(last.tenant.id) {
      done = front + records_not_for(chain, earlier)
      prove every id: Id {
        gate_after(before, done + [last]).get(id)
          == if chain.has(id) { after.tenants.get(id) } else { gate_after(before, updates).get(id) }
      }

      prove shares_no_code(gate_after(before, done + [last]))
    }
  }
}

proof fn moving_chain(chain: [Id], updates: [Update], before: Roster, after: Roster) {
  require is_self_contained(chain, before, after), is_sound_plan(before, after, updates)
  claim is_sound_plan(before, after, records_for(chain, updates) + records_not_for(chain, updates))

  sending_chain(chain, updates, before, after)
  sending_rest(chain, records_for(chain, updates), updates, before, after)
}

proof fn filtering_by_set(chain: Set<Id>, updates: [Update]) {
  claim updates.filter(update => chain.has(update.tenant.id)) == records_for(chain.keys(), updates)
  claim updates.filter(update => not chain.has(update.tenant.id))
    == records_not_for(chain.keys(), updates)

  ids = chain.keys()
  filter_same(updates, update => chain.has(update.tenant.id), update => ids.has(update.tenant.id))
}
