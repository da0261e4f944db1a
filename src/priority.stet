// Moves one tenant's record as near to the front of the file as their code allows.
import ./controller { Update }
import ./roster { Id, Roster }

// Returns whoever starts with the code that this tenant should end with, which may be themselves.
fn holder_of_new_code(id: Id, before: Roster, after: Roster) -> Id? {
  tenant = try after.tenants.get(id)
  before.holders.get(tenant.code)
}

// Returns the tenant, whoever holds their new code, whoever holds that one's, and so on. If they're
// in a circle, that's all of it, so the member who's removed is still added back straight away.
fn chain_from(first: Id, before: Roster, after: Roster) -> Set<Id> {
  var chain = Set<Id>(), id = first
  while chain.add(id) { id = holder_of_new_code(id, before, after) else break }

  chain
}

// `updates` lead from `before` to `after`. Those that are moved keep their order, as do the rest.
pub fn put_first(first: Id, updates: [Update], before: Roster, after: Roster) -> List<Update> {
  chain = chain_from(first, before, after)
  updates.filter(update => chain.has(update.tenant.id))
    + updates.filter(update => not chain.has(update.tenant.id))
}
