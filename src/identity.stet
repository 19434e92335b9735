// Whether two sightings are of the same file or folder.
//
// A disk hands out an inode again as soon as it's free, so it takes a creation time to be sure.
// Every rule here wants the same inode, and the same time if both are known. They differ, on
// purpose, in what they make of a missing time:
//
//     the time is missing from    the earlier one        the later one    both
//     is_surely                   no                     no               no
//     is_exactly                  no                     no               yes
//     is_still                    yes, unless too new    no               no
//     may_still_be                yes, unless too new    yes              yes
//     may_have_gone_as            yes, unless too new    yes              yes
//     may_be                      yes                    yes              yes
//
// "Too new" means that the later one was made after the earlier one was seen.
import ./item { Record }

// What tells a file or folder from the others on its disk, whatever it's called.
pub data Identity { inode: Int, created: Moment? }

pub fn Identity.is_dated(self) -> Bool { @created is not none }

// For when nothing else links the two, such as a path. An inode alone would be a guess.
pub fn Identity.is_surely(self, other: Identity) -> Bool { @is_dated() and self == other }

// `is_surely`, of any of them.
pub fn Identity.is_surely_among(self, others: Set<Identity>) -> Bool {
  @is_dated() and others.has(self)
}

// For a folder that the basket made and noted itself. It has to be known again on a disk that keeps
// no times, but one that has gained or lost its time is another. Sets and Maps go by this too.
pub fn Identity.is_exactly(self, other: Identity) -> Bool { self == other }

// For ruling out that a folder was made again. One with no time could be a stand-in that got its
// original's inode. `seen` is when this one was seen, here and below.
pub fn Identity.is_still(self, later: Identity, seen: Moment) -> Bool {
  later.is_dated() and @may_still_be(later, seen)
}

// For a folder that a piece was thrown out of, and one that's on the disk now. An old record has no
// time for its folders, but they were there when it was written.
pub fn Identity.may_still_be(self, later: Identity, seen: Moment) -> Bool {
  is_too_new = not @is_dated() and later.created is some(made) and made > seen
  @may_be(later) and not is_too_new
}

// The same for a folder that's now an item. Its record can show that the clock was set back, and
// then its time isn't held against it as too new.
pub fn Identity.may_have_gone_as(self, later: Record, seen: Moment) -> Bool {
  believed = Identity { inode: later.traits.inode, created: later.creation_time() }
  @may_be(later.traits.identity()) and @may_still_be(believed, seen)
}

// For two things at one path. A pipe or an unreadable file has no time, and still has to be known
// again, so the inode is all that there is to go by.
pub fn Identity.may_be(self, other: Identity) -> Bool {
  @inode == other.inode and (@created is none or other.created is none or @created == other.created)
}

// How it's written in a file's name.
pub fn Identity.label(self) -> Text { "{@inode}{@created.map(made => "-{made.ms()}") else ""}" }

pub fn Identity.from_label(label: Str) -> Identity? {
  if label.to_int() is some(inode) { return Identity { inode, created: none } }
  (inode, some(ms)) = label.cut_last('-') else return none
  Identity { inode: try inode.to_int(), created: try Moment.checked_from_ms(try ms.to_int()) }
}
