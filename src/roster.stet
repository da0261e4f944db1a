// A set of tenants as the controller holds them, in which no code belongs to two.

// Ids and codes are kept with their padding, so two that the controller can't tell apart are equal.
pub type Id = List<u8>
pub type Code = List<u8>

// How a message names a tenant.
pub fn id_text(id: Id) -> Text { id.trim().utf8_lossy() }

// `row` is the tenant's whole record, apart from the marker and the line ending.
pub data Tenant { id: Id, code: Code, row: List<u8> }

// The old roster has what the controller holds, and the new one has what it should hold.
pub type Role = old_roster | new_roster

pub type Roster { pub readonly tenants: Map<Id, Tenant>, pub readonly holders: Map<Code, Id> }
  // Each code has one holder, so no two tenants can have the same one.
  claim every id, tenant in @tenants { tenant.id == id and @holders.get(tenant.code) == id }
  claim every code, id in @holders { @tenants.get(id) is some(tenant) and tenant.code == code }

pub fn Roster.new() -> Roster {
  claim result.tenants.is_empty()

  Roster { tenants: Map(), holders: Map() }
}

// Returns true if nobody but this tenant holds their code.
pub fn Roster.is_code_free_for(self, tenant: Tenant) -> Bool {
  claim result == every id, other in @tenants { id == tenant.id or other.code != tenant.code }

  holder = @holders.get(tenant.code) else return true
  holder == tenant.id
}

// Adds the tenant, or replaces the entry that has their id.
pub fn Roster.put(edit self, tenant: Tenant) {
  proved require @is_code_free_for(tenant)
  claim @tenants.get(tenant.id) == tenant
  claim every id: Id {
    id == tenant.id or @tenants.get(id) == (old @tenants).get(id)
  }

  if @tenants.put(tenant.id, tenant) is some(replaced) { @holders.swap_remove(replaced.code) }
  @holders[tenant.code] = tenant.id
}

pub fn Roster.remove(edit self, removed: Id) {
  claim not @tenants.has(removed)
  claim every id: Id { id == removed or @tenants.get(id) == (old @tenants).get(id) }

  if @tenants.swap_remove(removed) is some(tenant) { @holders.swap_remove(tenant.code) }
}

// Unlike `remove`, this leaves the others in their order.
pub fn Roster.remove_all(edit self, removed: Set<Id>) {
  claim @tenants.keys() == (old @tenants).keys().filter(id => not removed.has(id))
  claim every id, tenant in @tenants { (old @tenants).get(id) == tenant }

  if removed.is_empty() { return }
  @tenants.retain((id, _) => not removed.has(id))
  @holders.retain((_, id) => not removed.has(id))
}
