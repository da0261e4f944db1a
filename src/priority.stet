// Moves one tenant's record as near to the front of the file as their code allows.
import ./controller { Update }
import ./field { Field }
import ./listing { Listing }
import ./mistake { Mistake }
import ./roster { Id, Roster }

// What the manager gave for --first.
pub type Name = Text where not it.trim().is_empty(), "can't be blank"

// Returns the id of the tenant who's named, or none if there was no --first.
pub fn find(given: Name?, id_field: Field, before: Listing, after: Listing) -> Id? {
  name = try given
  id = id_field.padded(name.trim()) catch misfit { refuse("it {misfit}") }
  if not (before.has(id) or after.has(id)) { refuse("it's in neither roster") }
  id
}

// This leaves the id out, since the manager may have typed a code by mistake.
fn refuse(reason: Str) -> never {
  fail Mistake { line: none, message: "the ID names no tenant, since {reason}" }
}

// Returns whoever starts with the code that this tenant should end with, which may be themselves.
fn holder_of_new_code(id: Id, before: Roster, after: Roster) -> Id? {
  tenant = try after.tenants.get(id)
  before.holders.get(tenant.code)
}

// Returns the tenant, whoever holds their new code, whoever holds that one's, and so on. If they're
// in a circle, that's all of it, so the member who's removed is still added back straight away.
fn chain_from(first: Id, before: Roster, after: Roster) -> Set<Id> {
  var chain = Set<Id>(), id = first
  while chain.add(id) { id = holder_of_new_code(id, before, after) else break }

  chain
}

// `updates` lead from `before` to `after`. Those that are moved keep their order, as do the rest.
pub fn put_first(first: Id, updates: [Update], before: Roster, after: Roster) -> List<Update> {
  chain = chain_from(first, before, after)
  updates.filter(update => chain.has(update.tenant.id))
    + updates.filter(update => not chain.has(update.tenant.id))
}
