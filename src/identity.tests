// Where the rules for "the same file or folder" differ.
import ./samples { sample, second }

fn made_at(created: Int?, inode: Int = 1) -> Identity {
  Identity { inode, created: created.map(count => second(count)) }
}

// Returns the rules that accept the pair. The earlier one was seen at second 20, and the later one
// was thrown away at second 40.
fn accepting(earlier: Identity, later: Identity) -> Text {
  seen = second(20)
  item = sample("/hw", [later.inode], 40, created: later.created?.seconds())
  expect earlier.is_surely_among(Set.of([later])) == earlier.is_surely(later)
  rules = [
    ("surely", earlier.is_surely(later)),
    ("exactly", earlier.is_exactly(later)),
    ("still", earlier.is_still(later, seen)),
    ("may_still", earlier.may_still_be(later, seen)),
    ("may_have_gone", earlier.may_have_gone_as(item.record, seen)),
    ("may", earlier.may_be(later)),
  ]

  rules.filter(rule => rule.1).map(rule => rule.0).join(" ")
}

test "with both times, every rule agrees" {
  created = each(10, 30, 50)
  expect accepting(made_at(created), made_at(created))
    == "surely exactly still may_still may_have_gone may"
  expect accepting(made_at(created), made_at(each(11, 51))) == ""
}

test "another inode is another file, whatever the times" {
  expect accepting(made_at(each(some(10), none)), made_at(each(some(10), none), inode: 2)) == ""
}

test "each rule makes something else of a missing time" {
  expect accepting(made_at(10), made_at(none)) == "may_still may_have_gone may"
  expect accepting(made_at(none), made_at(none)) == "exactly may_still may_have_gone may"
  expect accepting(made_at(none), made_at(each(10, 20))) == "still may_still may_have_gone may"
  expect accepting(made_at(none), made_at(each(21, 40))) == "may"

  // It seems to have been made after it was thrown away.
  expect accepting(made_at(none), made_at(41)) == "may_have_gone may"
}

test "an identity reads back from its label" (inode: Int, ms: u32?) {
  identity = Identity { inode, created: ms.map(count => Moment.from_ms(Int(count))) }
  expect Identity.from_label(identity.label()) == identity
}
