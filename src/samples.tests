// Tenants, rosters and a layout for tests.
import ./listing { Listing }
import ./roster { Id, Roster, Tenant }

// Makes a tenant from a word such as "a1x": an id, a code and any other details.
pub fn tenant(word: Str) -> Tenant {
  Tenant { id: [word[0]], code: [word[1]], row: copy word.bytes }
}

// Makes a roster from words such as "a1 b2".
pub fn roster_of(words: Str) -> Roster {
  var made = Roster.new()
  for word in words.words() {
    expect made.is_code_free_for(tenant(word))
    made.put(tenant(word))
  }

  made
}

// In these words, "a1!" is a tenant who's suspended.
pub fn listing_of(words: Str) -> Listing {
  var suspended = Set<Id>()
  for word in words.words() {
    if word.ends_with("!") { suspended.add(tenant(word).id) }
  }

  Listing(roster_of(words), suspended)
}

pub const layout_text = """
  # A small controller.
  length 16
  ending lf
  marker add    A
  marker change C
  marker remove D

  field action 1     left  space
  field tenant 2-4   right 0
  field code   6-9   right 0
  field name   11-16 left  .
  """

pub const status_lines = """
  status Account Status
  allow current
  deny overdue
  deny in lien
  """
