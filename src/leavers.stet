// A roster that has lost rows is still valid, and only shows it by how many tenants seem to leave.
import ./listing { Listing }
import ./mistake { Mistake, Mistakes }
import ./roster

// What the manager gave for --leavers. It's kept as digits, so that no number is too large to give.
pub type Count = Text
  where not it.is_empty() and it.bytes.all(byte => byte.is_digit()),
    "must be a whole number, 0 or more"

pub spec fn are_allowed(before: Listing, after: Listing, given: Count?) -> Bool {
  count = before.ids.count(id => not after.ids.has(id))
  if given is some(digits) {
    digits.parse_digits(10) == count
  } else {
    not (count > 2 and count * 10 > before.ids.size)
  }
}

pub fn check(before: Listing, after: Listing, given: Count?) {
  claim succeeds == are_allowed(before, after, given)

  ids = before.ids.filter(id => not after.has(id))
  total = before.ids.size
  if given is some(digits) {
    if digits.parse_digits(10) != ids.size { refuse(ids, total, "which isn't the number given") }
  } else if ids.size > max(2, total / 10) {
    refuse(ids, total, "so rows may have been lost")
  }
}

fn refuse(ids: [roster.Id], total: Size, reason: Str) -> never {
  var messages = ids.map(id => "tenant {roster.id_text(id)} is no longer listed")
  messages.push("{ids.size} of {total} tenants would leave, {reason}")
  messages.push("if it's whole, run again with --leavers {ids.size}")
  fail Mistakes { all: messages.map(message => Mistake { line: none, message }) }
}
