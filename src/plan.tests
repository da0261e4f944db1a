import random
import ./samples { all_rosters, random_roster, roster_of, words_for }

fn planned(before: Str, after: Str) -> List<Text> {
  words_for(updates_between(roster_of(before), roster_of(after)))
}

test "tenants who don't change get no record" {
  expect planned("", "") == []
  expect planned("a1 b2", "b2 a1") == []
}

test "adds, changes and removes" {
  expect planned("a1 b2 c3x", "b4 c3y d5") == ["-a1", "~b4", "~c3y", "+d5"]
}

test "a code is given out only after its holder has left or moved on" {
  expect planned("a1", "b1") == ["-a1", "+b1"]
  expect planned("a1 b2 c3", "d1 a2 b3 c4") == ["~c4", "~b3", "~a2", "+d1"]
}

test "a swap is broken by removing one tenant and adding them back" {
  expect planned("a1 b2", "a2 b1") == ["-a1", "~b1", "+a2"]
}

test "each circle is closed before the next is opened" {
  expect planned("a1 b2 c3 d4 e5", "a2 b3 c1 d5 e4")
    == ["-a1", "~c1", "~b3", "+a2", "-d4", "~e4", "+d5"]
}

// The model below holds a roster as a list of words, and uses none of the planner's code.

fn word_for(words: [Text], id: u8) -> Text? { words.first_where(word => word[0] == id) }

// Follows who holds the code that each tenant wants. Returns the ids on the way if that leads back
// to `first` through somebody else, and otherwise an empty list.
fn circle_through(first: u8, before: [Text], after: [Text]) -> List<u8> {
  var members: List<u8> = [first]
  loop {
    wanted = word_for(after, members[members.size - 1]) else return []
    holder = before.first_where(word => word[1] == wanted[1]) else return []
    if members.has(holder[0]) {
      return if members.size > 1 { members } else { [] }
    }

    members.push(holder[0])
  }
}

fn check_against_model(before: [Text], after: [Text]) {
  records = planned(before.join(" "), after.join(" "))
  var gate = copy before, locked_out = List<u8>()
  for record in records {
    word = record[1..]
    expect (word_for(gate, word[0]) is none) == (record[0] == '+')
    gate.retain(held => held[0] != word[0])
    locked_out.retain(id => id != word[0])
    if record[0] != '-' {
      gate.push(word)
    } else if word_for(after, word[0]) is not none {
      // It's the member of a circle who comes first in the new roster.
      circle = circle_through(word[0], before, after)
      expect after.first_where(entry => circle.has(entry[0])) == word_for(after, word[0])
      locked_out.push(word[0])
    }

    expect Set.of(gate.map(held => held[1])).size == gate.size
    expect locked_out.size <= 1
  }

  expect gate.sorted() == after.sorted()

  // Those who left go first, then chains, and circles come last.
  expect records
    .map(record => if word_for(after, record[1]) is none {
      0
    } else if circle_through(record[1], before, after).is_empty() {
      1
    } else {
      2
    })
    .is_sorted()

  // No file could be shorter: one record for each difference, and one more for each circle.
  leavers = before.count(word => word_for(after, word[0]) is none)
  entries = after.count(word => not before.has(word))
  circles = after.count(word => circle_through(word[0], before, after).min() == word[0])
  expect records.size == leavers + entries + circles
}

test "every pair of rosters with up to four tenants and four codes" {
  set_time_limit(120s)
  rosters = all_rosters("abcd", "1234")
  expect rosters.size == 209
  for before in rosters {
    for after in rosters { check_against_model(before, after) }
  }
}

test "larger rosters, in any order" (seed: u64) {
  var rng = random.new(seed)
  before = random_roster(edit rng)
  check_against_model(before, random_roster(edit rng))
}
