// Everyone who's in a roster file. The controller holds only those who aren't suspended.
import ./roster { Id, Roster }

pub type Listing {
  pub readonly ids: List<Id>,  // Everyone's, in the file's order.
  pub readonly suspended: Set<Id>,
  pub readonly admitted: Roster,
}
  claim every id in @suspended { @ids.has(id) }
  claim @admitted.tenants.keys() == @ids.filter(id => not @suspended.has(id))

pub fn Listing.new(take everyone: Roster, take suspended: Set<Id>) -> Listing {
  proved require every id in suspended { everyone.tenants.has(id) }
  claim result.ids == (old everyone).tenants.keys() and identical(result.suspended, old suspended)
  claim every id, tenant in result.admitted.tenants { (old everyone).tenants.get(id) == tenant }

  ids = everyone.tenants.keys()
  var admitted = everyone
  admitted.remove_all(suspended)
  Listing { ids, suspended, admitted }
}

pub fn Listing.has(self, id: Id) -> Bool {
  claim result == @ids.has(id)

  @admitted.tenants.has(id) or @suspended.has(id)
}
