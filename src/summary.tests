import ./plan
import ./samples { roster_of }

fn summary_of(before: Str, after: Str) -> List<Text> {
  lines(plan.updates_between(roster_of(before), roster_of(after)), roster_of(after))
}

test "counts the records of each kind" {
  expect summary_of("a1", "a1") == ["wrote 0 records (0 adds, 0 changes, 0 removes)"]
  expect summary_of("a1", "a2") == ["wrote 1 record (0 adds, 1 change, 0 removes)"]
}

test "names the tenants who are removed only to break a circle" {
  expect summary_of("a1 b2 c3 d4 e5", "a2 b1 c4 d3") == [
    "wrote 7 records (2 adds, 2 changes, 3 removes)",
    "tenant a is removed and added back, to break a circle of codes",
    "tenant c is removed and added back, to break a circle of codes",
  ]
}
