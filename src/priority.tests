import random
import ./plan
import ./samples { all_rosters, random_roster, roster_of, words_for }

fn planned(first: u8, before: Str, after: Str) -> List<Text> {
  (start, goal) = (roster_of(before), roster_of(after))
  words_for(put_first([first], plan.updates_between(start, goal), start, goal))
}

test "an add, a change or a remove goes first, and the rest keep their order" {
  (before, after) = ("a1 b2 c3 d4x", "c5 d4y e6")
  expect planned('b', before, after) == ["-b2", "-a1", "~c5", "~d4y", "+e6"]
  expect planned('c', before, after) == ["~c5", "-a1", "-b2", "~d4y", "+e6"]
  expect planned('d', before, after) == ["~d4y", "-a1", "-b2", "~c5", "+e6"]
  expect planned('e', before, after) == ["+e6", "-a1", "-b2", "~c5", "~d4y"]
}

test "a tenant with no record moves nothing" {
  expect planned(each('b', 'z'), "a1 b2", "b2 c1") == ["-a1", "+c1"]
}

test "whoever waits for the tenant's old code stays where they were" {
  expect planned('b', "a1 b2", "d2 c3 b4") == ["~b4", "-a1", "+c3", "+d2"]
}

test "only the records that free the tenant's new code go ahead of theirs" {
  expect planned('c', "a1 b2", "c2") == ["-b2", "+c2", "-a1"]
  expect planned('d', "a1 b2 c3 d4", "c2 d3 e4") == ["-b2", "~c2", "~d3", "-a1", "+e4"]
}

test "a circle goes first as a whole, whichever member is named" {
  expect planned(each('d', 'e', 'f'), "a1 b2 c3 d4 e5 f6", "b3 c2 d5 e6 f4")
    == ["-d4", "~f4", "~e6", "+d5", "-a1", "-b2", "~c2", "+b3"]
}

// Plays the records on a controller that holds words. Returns none if it has to refuse one, or if
// one gives a code to a second tenant.
fn played(before: [Text], records: [Text]) -> List<Text>? {
  var gate = copy before
  for record in records {
    if gate.any(held => held[0] == record[1]) == (record[0] == '+') { return none }
    gate.retain(held => held[0] != record[1])
    if record[0] == '-' { continue }
    if gate.any(held => held[1] == record[2]) { return none }
    gate.push(record[1..])
  }

  gate.sorted()
}

// This judges the order by playing it, and never follows a chain.
fn check_by_playing(first: u8, before: [Text], after: [Text]) {
  usual = words_for(plan.updates_between(roster_of(before.join(" ")), roster_of(after.join(" "))))
  records = planned(first, before.join(" "), after.join(" "))
  expect played(before, records) == after.sorted()

  // The tenant's last record can't do without any that's ahead of it.
  ahead = records.find_last_where(record => record[1] == first) else {
    expect records == usual
    return
  }

  for skipped in 0..ahead {
    expect played(before, records[..skipped] + records[skipped + 1..ahead + 1]) is none
  }

  // Nobody is locked out for any more records than usual.
  for at, record in records {
    back = records.find_last_where(other => other[1] == record[1]) else panic("it finds itself")
    if back == at { continue }
    start = usual.find(record) else panic("{record} isn't a usual record")
    expect usual[start..].first_items(back + 1 - at) == records[at..back + 1]
  }

  // Only those records have moved, and the rest of a circle that they break.
  last = records.find_last_where(record => record[1] == first or record[1] == records[0][1])
    else panic("the tenant has a record")
  moved = records[..last + 1]
  expect records
    == usual.filter(record => moved.has(record)) + usual.filter(record => not moved.has(record))
}

test "every pair of rosters with up to four tenants and three codes, whoever is named" {
  set_time_limit(120s)
  rosters = all_rosters("abcd", "123")
  for before in rosters {
    for after in rosters {
      for first in "abcd".bytes { check_by_playing(first, before, after) }
    }
  }
}

test "larger rosters, whoever is named" (seed: u64) {
  var rng = random.new(seed)
  before = random_roster(edit rng)
  after = random_roster(edit rng)
  for first in "abcdefghi".bytes { check_by_playing(first, before, after) }
}
