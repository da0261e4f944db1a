import ./plan
import ./samples { listing_of }

fn summary_of(before: Str, after: Str) -> List<Text> {
  (start, goal) = (listing_of(before), listing_of(after))
  lines(plan.updates_between(start.admitted, goal.admitted), start, goal)
}

test "counts the records of each kind" {
  expect summary_of("a1", "a1") == ["wrote 0 records (0 adds, 0 changes, 0 removes)"]
  expect summary_of("a1", "a2") == ["wrote 1 record (0 adds, 1 change, 0 removes)"]
}

test "names the tenants who are removed only to break a circle" {
  expect summary_of("a1 b2 c3 d4 e5", "a2 b1 c4 d3") == [
    "wrote 7 records (2 adds, 2 changes, 3 removes)",
    "tenant a is removed and added back, to break a circle of codes",
    "tenant c is removed and added back, to break a circle of codes",
  ]
}

test "names the suspended and the restored last, in the new roster's order" {
  expect summary_of("a1 b2! c3! d4! e5 f6", "g7! c8! b2 a1! e6 f5") == [
    "wrote 5 records (2 adds, 1 change, 2 removes)",
    "tenant e is removed and added back, to break a circle of codes",
    "tenant g is suspended",
    "tenant b is restored",
    "tenant a is suspended",
  ]
}

test "a suspension isn't reported as breaking a circle" {
  expect summary_of("a1 b2", "a2! b1")
    == ["wrote 2 records (0 adds, 1 change, 1 remove)", "tenant a is suspended"]
}
