// Moves one tenant's record as near to the front of the file as their code allows.
part proofs/priority

import ./controller {
  Update, gate_after, is_accepted, is_on_course, is_sound_plan, is_sound_so_far, shares_no_code,
}
import ./field { Field }
import ./listing { Listing }
import ./mistake { Mistake }
import ./roster { Id, Roster }

// What the manager gave for --first.
pub type Name = Text where not it.trim().is_empty(), "can't be blank"

// `id` is what was given, once it's trimmed and padded, and is in one of the rosters.
pub spec fn is_named(id: Id?, given: Name?, field: Field, before: Listing, after: Listing) -> Bool {
  name = given else return id is none
  id is some(padded)
    and field.is_cell_for(padded, name.trim())
    and (before.ids.has(padded) or after.ids.has(padded))
}

// Returns the id of the tenant who's named, or none if there was no --first.
pub fn find(given: Name?, id_field: Field, before: Listing, after: Listing) -> Id? {
  claim if succeeds { is_named(result, given, id_field, before, after) }
  claim if fails {
    given is some(name)
      and not (id_field.can_hold(name.trim())
        and (before.ids + after.ids).has(id_field.cell_for(name.trim())))
  }

  name = try given
  id = id_field.padded(name.trim()) catch misfit { refuse("it {misfit}") }
  if not (before.has(id) or after.has(id)) { refuse("it's in neither roster") }
  id
}

// This leaves the id out, since the manager may have typed a code by mistake.
fn refuse(reason: Str) -> never {
  fail Mistake { line: none, message: "the ID names no tenant, since {reason}" }
}

spec fn needs_code_of(id: Id, holder: Id, before: Roster, after: Roster) -> Bool {
  after.tenants.get(id) is some(tenant)
    and before.tenants.get(holder) is some(held)
    and held.code == tenant.code
}

// None of these tenants needs a code that anyone but one of them holds.
spec fn is_self_contained(ids: [Id], before: Roster, after: Roster) -> Bool {
  every id: Id, holder: Id {
    if ids.has(id) and needs_code_of(id, holder, before, after) { ids.has(holder) }
  }
}

// The chain has `first`, all whom they have to wait for, and nobody else.
spec fn is_chain_from(first: Id, chain: [Id], before: Roster, after: Roster) -> Bool {
  chain.first() == first
    and (every at in 1..chain.size { needs_code_of(chain[at - 1], chain[at], before, after) })
    and is_self_contained(chain, before, after)
}

spec fn records_for(ids: [Id], updates: [Update]) -> [Update] {
  updates.filter(update => ids.has(update.tenant.id))
}

spec fn records_not_for(ids: [Id], updates: [Update]) -> [Update] {
  updates.filter(update => not ids.has(update.tenant.id))
}

// `moved` is `usual` with the records of the tenant's chain at the front. If nobody else holds
// their new code, those are just their own.
pub spec fn is_put_first(
  first: Id,
  moved: [Update],
  usual: [Update],
  before: Roster,
  after: Roster,
) -> Bool {
  (any chain: List<Id> {
    is_chain_from(first, chain, before, after)
      and moved == records_for(chain, usual) + records_not_for(chain, usual)
  })
    and if is_self_contained([first], before, after) {
      moved == records_for([first], usual) + records_not_for([first], usual)
    }
}

// Returns whoever starts with the code that this tenant should end with, which may be themselves.
fn holder_of_new_code(id: Id, before: Roster, after: Roster) -> Id? {
  claim every holder: Id {
    (result == holder) == needs_code_of(id, holder, before, after)
  }

  tenant = try after.tenants.get(id)
  before.holders.get(tenant.code)
}

// Returns the tenant, whoever holds their new code, whoever holds that one's, and so on. If they're
// in a circle, that's all of it, so the member who's removed is still added back straight away.
fn chain_from(first: Id, before: Roster, after: Roster) -> Set<Id> {
  claim is_chain_from(first, result.keys(), before, after)
  claim if is_self_contained([first], before, after) { result.keys() == [first] }
  claim terminates

  var chain = Set.of([first]), id = first
  while holder_of_new_code(id, before, after) is some(holder) and not chain.has(holder) {
    decreases before.tenants.keys().count(other => not chain.has(other))
    invariant chain.keys().first() == first and chain.keys().last() == id
    invariant every at in 1..chain.size {
      needs_code_of(chain.keys()[at - 1], chain.keys()[at], before, after)
    }

    invariant every member: Id, other: Id {
      if chain.has(member) and member != id and needs_code_of(member, other, before, after) {
        chain.has(other)
      }
    }

    invariant if is_self_contained([first], before, after) { chain.keys() == [first] }

    chain.add(holder)
    id = holder
  }

  chain
}

// The updates that are moved keep their order, as do the rest.
pub fn put_first(first: Id, updates: [Update], before: Roster, after: Roster) -> List<Update> {
  proved require is_sound_plan(before, after, updates)
  claim is_sound_plan(before, after, result)
  claim is_put_first(first, result, updates, before, after)
  claim every update in result { updates.has(update) }
  claim terminates

  chain = chain_from(first, before, after)
  proof filtering_by_set(chain, updates)
  proof moving_chain(chain.keys(), updates, before, after)
  updates.filter(update => chain.has(update.tenant.id))
    + updates.filter(update => not chain.has(update.tenant.id))
}
