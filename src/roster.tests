import ./samples { roster_of, tenant }

test "a code is free only for its holder" {
  tenants = roster_of("a1 b2")
  expect tenants.is_code_free_for(tenant("a1"))
  expect tenants.is_code_free_for(tenant("c3"))
  expect not tenants.is_code_free_for(tenant("a2"))
  expect not tenants.is_code_free_for(tenant("c1"))
}

test "changing a tenant's code frees the old one" {
  var tenants = roster_of("a1 b2")
  tenants.put(tenant("a3"))
  expect tenants == roster_of("a3 b2")
  expect tenants.is_code_free_for(tenant("b1"))
}

test "removing a tenant frees their code" {
  var tenants = roster_of("a1 b2")
  tenants.remove(tenant("a1").id)
  expect tenants == roster_of("b2")
  expect tenants.is_code_free_for(tenant("b1"))
}
