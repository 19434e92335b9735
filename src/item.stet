// What the basket knows about each thing that was thrown away.
import json { Json }
import ./identity { Identity }
import ./location { Location }

pub const id_digits = 16

// An item's name in the basket. It's random, and has nothing to do with the file's name.
pub type Id = Text where is_id(it), "has to be an item's id, as `wastebasket list` shows it"

fn is_id(text: Str) -> Bool {
  text.size == id_digits and text.bytes.all(digit => digit is '0'..='9' | 'a'..='f')
}

pub type Session = Text
  where is_session(it),
    "has to be 1 to 255 letters, digits, '.', '_', ':', '@' or '-', and start with a letter or digit"

// A session's name has to do as a file's name too.
fn is_session(text: Str) -> Bool {
  first = text.get(0) else return false
  text.size <= 255
    and (first.is_letter() or first.is_digit())
    and text.bytes.all(c => c.is_letter() or c.is_digit() or c is '.' | '_' | ':' | '@' | '-')
}

pub type AccountId = Int where 0 <= it < 0xffff_ffff
pub type Mode = Int where 0 <= it <= 0o7777

pub data Account { user: AccountId, group: AccountId }

// A folder above an item, as it was when the item was thrown away. The inode and the time tell it
// from another folder that had the same name, and the rest is enough to make it again.
pub data Parent {
  inode: Int,
  mode: Mode,
  owner: Account,
  created: Moment?,        // none if the disk didn't say, or the record is older than this field
  is_plain: Bool = false,  // It's known to have no access list, so its mode says it all.
}

pub fn Parent.identity(self) -> Identity { Identity { inode: @inode, created: @created } }

// What was seen of the file or folder itself.
pub data Traits {
  inode: Int,
  is_folder: Bool,
  bytes: Size,       // the disk space that purging it would free
  created: Moment?,  // none if the disk didn't say
}

pub fn Traits.identity(self) -> Identity { Identity { inode: @inode, created: @created } }

pub data Record {
  origin: Location,
  parents: List<Parent>,  // from the top down, without the root
  traits: Traits,
  session: Session?,
  began: Moment,  // when the put command started, which may have thrown away many things
  discarded: Moment,
  keep_until: Moment,  // the promise that was printed
} where parents.size + 1 == origin.names.size

pub Record is Json { is_saved = true }

// The saved text stands for the very same record, so no promise or origin changes on the way.
pub proof fn saving_loses_nothing(record: Record) { claim json.spells(json.encode(record), record) }

// The folder that it was in at that depth, where 1 is just below the root.
pub fn Record.parent_at(self, depth: Size) -> Parent { @parents[depth - 1] }

// Returns true if this is a folder from above `place`. Once it's purged it can't be looked into, so
// it may have had anything there.
pub fn Record.is_folder_above(self, place: Location) -> Bool {
  @traits.is_folder and @origin != place and @origin.covers(place)
}

// Returns true if this was taken out of that very folder, and not just one with the same name.
pub fn Record.was_inside(self, folder: Record) -> Bool {
  depth = folder.origin.depth()
  if not (0 < depth < @origin.depth() and folder.origin.covers(@origin)) { return false }
  folder.traits.is_folder and @parent_at(depth).identity().may_have_gone_as(folder, @discarded)
}

// If the clock was set back, a file may seem to be made after it was thrown away. That says
// nothing.
pub fn Record.creation_time(self) -> Moment? {
  created = try @traits.created
  if created <= @discarded { created } else { none }
}

pub type State =
  | held
  | restored(at: Moment)
  | purging  // The purger has claimed it, and some of it is still on the disk.
  | purged

pub fn State.is_lost(self) -> Bool { self is :purging | :purged }

pub data Item {
  id: Id,
  record: Record,
  state: State,
  // Who threw it away, as the disk has it, since a record can say anything. It's none if others
  // could have filled the entry.
  keeper: Account?,
}

// Returns true if this item was restored, and `later` is the same file, thrown away again from the
// same path. One that wasn't restored can only be another name of that file.
pub fn Item.came_back_as(self, later: Record) -> Bool {
  @state is :restored(_)
    and @record.origin == later.origin
    and @record.traits.identity().may_be(later.traits.identity())
}

// Sorts items from the first that was thrown away to the last. Ids settle a tie.
pub fn in_time_order(take items: List<Item>) -> List<Item> {
  items.sort_by(each_item => (each_item.record.discarded, each_item.id[..]))
  items
}
