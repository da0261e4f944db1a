// Tenants, rosters and a layout for tests.
import random
import ./controller { Action, Update }
import ./listing { Listing }
import ./roster { Id, Roster, Tenant }

// Makes a tenant from a word such as "a1x": an id, a code and any other details.
pub fn tenant(word: Str) -> Tenant {
  Tenant { id: [word[0]], code: [word[1]], row: copy word.bytes }
}

// Makes a roster from words such as "a1 b2".
pub fn roster_of(words: Str) -> Roster {
  var made = Roster.new()
  for word in words.words() {
    expect made.is_code_free_for(tenant(word))
    made.put(tenant(word))
  }

  made
}

// In these words, "a1!" is a tenant who's suspended.
pub fn listing_of(words: Str) -> Listing {
  var suspended = Set<Id>()
  for word in words.words() {
    if word.ends_with("!") { suspended.add(tenant(word).id) }
  }

  Listing(roster_of(words), suspended)
}

// Lists every way to give some of these tenants different codes.
pub fn all_rosters(ids: Str, codes: Str) -> List<List<Text>> {
  var rosters: List<List<Text>> = [[]]
  for id in ids.chars {
    for shorter in copy rosters {
      for code in codes.chars {
        if not shorter.any(word => word.chars.has(code)) { rosters.push(shorter + ["{id}{code}"]) }
      }
    }
  }

  rosters
}

// Deals ten codes to some of nine tenants, in a random order and with random details.
pub fn random_roster(edit rng: random.Rng) -> List<Text> {
  var codes = "0123456789".char_list(), words = List<Text>()
  rng.shuffle(edit codes)
  for at, id in "abcdefghi".char_list() {
    if rng.below(10) > 0 { words.push("{id}{codes[at]}{rng.below(2)}") }
  }

  rng.shuffle(edit words)
  words
}

table sign(action: Action) -> Str {
  :add    => "+"
  :change => "~"
  :remove => "-"
}

// Writes each update as a word such as "+a1".
pub fn words_for(updates: [Update]) -> List<Text> {
  updates.map(update => "{sign(update.action)}{update.tenant.row.utf8_lossy()}")
}

pub const layout_text = """
  # A small controller.
  length 16
  ending lf
  marker add    A
  marker change C
  marker remove D

  field action 1     left  space
  field tenant 2-4   right 0
  field code   6-9   right 0
  field name   11-16 left  .
  """

pub const status_lines = """
  status Account Status
  allow current
  deny overdue
  deny in lien
  """
