import ./roster { Roster, Tenant }
import ./samples { listing_of }

fn complaints(before: Listing, after: Listing, given: Count? = none) -> List<Text> {
  check(before, after, given) catch mistakes { return mistakes.all.map(each => each.message) }
  []
}

fn yard(size: Size) -> Listing {
  var made = Roster.new()
  for number in 0..size {
    made.put(Tenant { id: [u8(number)], code: [u8(number)], row: [] })
  }

  Listing(made, Set())
}

test "two tenants may always leave, and so may a tenth" {
  (total, most) = each((2, 2), (3, 2), (19, 2), (29, 2), (30, 3), (39, 3), (40, 4), (250, 25))
  for count in 0..=total {
    expect complaints(yard(total), yard(total - count)).is_empty() == (count <= most)
  }
}

test "a number that's given has to be exact, however few leave" {
  (count, given) = (each(0..=5), each(0..=6))
  expect complaints(yard(5), yard(5 - count), "{given}").is_empty() == (count == given)
}

test "leavers are named in the old roster's order, and nobody in a circle is one" {
  expect complaints(listing_of("e1 a2 c3 b4 d5"), listing_of("b2 a4 f1 g3 h5")) == [
    "tenant e is no longer listed",
    "tenant c is no longer listed",
    "tenant d is no longer listed",
    "3 of 5 tenants would leave, so rows may have been lost",
    "if it's whole, run again with --leavers 3",
  ]
}

test "a wrong number is answered with the true one" {
  expect complaints(listing_of("a1 b2 c3 d4 e5"), listing_of("a1 b2 c3 d4"), "2") == [
    "tenant e is no longer listed",
    "1 of 5 tenants would leave, which isn't the number given",
    "if it's whole, run again with --leavers 1",
  ]
}

test "being suspended isn't leaving" {
  expect complaints(listing_of("a1 b2 c3 d4"), listing_of("a1! b2! c3! d4!"), each(none, "0")) == []
}

test "suspended tenants count, both as leavers and in the old roster" {
  expect complaints(listing_of("c1! a2 b3! d4!"), listing_of("d4!")) == [
    "tenant c is no longer listed",
    "tenant a is no longer listed",
    "tenant b is no longer listed",
    "3 of 4 tenants would leave, so rows may have been lost",
    "if it's whole, run again with --leavers 3",
  ]
}
