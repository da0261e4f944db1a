// An old roster that has lost all its rows, or its line breaks, looks just like one for a first
// load. So the manager has to say which it is, by --empty-old.
import ./listing { Listing }
import ./mistake { Mistake }

pub fn check(before: Listing, is_given: Bool) {
  if before.ids.is_empty() == is_given { return }
  message = if is_given {
    "--empty-old was given, but it has {before.ids.size.with_noun("tenant", "tenants")}"
  } else {
    "it has no tenants, so if the controller holds none, run again with --empty-old"
  }

  fail Mistake { line: none, message }
}
