// The shared folder. Each item has an entry of its own, a private folder in items/:
//
//     items/ID/record.json   where it came from, saved before the item arrives
//     items/ID/item          the file or folder itself
//     items/ID/restoring     empty, and made before a restore, to say where a missing item went
//     items/ID/doomed        the item, from when the purger claims it until it's deleted
//     items/ID/purged.json   the record, once the purger has claimed the item
//     items/ID/stand-in-…    empty, and names a folder that was made for the item, and its original
//     items/ID/draft         a folder that's being made again, in a spare entry that has no item
//     items/copy-ID/         an unfinished copy, as stage.stet explains
//     ended/SESSION          empty, and says that the session is over, as sessions.stet explains
//
// An item arrives and leaves by one rename, so it's always whole and in one place. A restore and a
// purge both rename `item`, and the kernel lets only one of them find it. A purge creates nothing,
// so it works on a full disk. Nothing changes an entry after a restore, so its modification time
// says when that was, and no crash can part the two.
//
// This file makes and opens the basket and its entries. Each job on an entry has a part in basket/.
part basket/deleting, basket/drafts, basket/locks, basket/moves, basket/notes, basket/records

import codec
import file_details
import file_trees
import io
import json
import unix { FileControl, Process }
import ./access
import ./identity { Identity }
import ./inspect
import ./item { Account, Id, Item, Mode, Parent, Record, State }
import ./location { Location }
import ./places
import ./policy
import ./rights

const record_name = "record.json"
pub const item_name = "item"
const restoring_name = "restoring"
const doomed_name = "doomed"
const purged_record_name = "purged.json"
const draft_name = "draft"
const stand_in_prefix = "stand-in-"

// Everyone may add a name, and only its owner may move or remove it, as in /tmp.
const shared_mode = 0o1777
const sticky_bit = 0o1000

pub type Basket {
  pub readonly path: Path,
  pub readonly location: Location,
  pub readonly items: io.Folder,
}

// An item's open folder. Its record and its contents are both reached through this one handle.
pub type Entry { pub readonly id: Id, pub readonly folder: io.Folder }

pub data NotABasket { path: Text }

pub NotABasket is Shown {
  fn text(self) -> LogLine {
    "{@path} isn't a wastebasket. Make one with `wastebasket init`"
  }
}

// The top folder follows the umask. Whoever may enter it may use the basket.
pub fn create(path: Path) {
  make_shared_folder("{path}/ended")
  make_shared_folder("{path}/items")
}

fn make_shared_folder(path: Path) {
  io.make_folders(path)
  file_details.chmod(path, shared_mode)
  io.sync(path)
}

pub fn Basket.open(path: Path) -> Basket {
  items = io.Folder.open_to_edit("{path}/items") catch io.Error {
    reason: :missing | :not_folder,
    ..,
  } {
    fail NotABasket { path: path.display() }
  }

  if io.stat("{path}/ended")?.kind != :folder or not is_items_folder(items) {
    fail NotABasket { path: path.display() }
  }

  Basket { path, location: places.real_location(path), items }
}

// Anyone can have a folder named items. A basket's has the mode from `create`, or else its records.
fn is_items_folder(items: io.Folder) -> Bool {
  (file_details.metadata_of(items).mode & sticky_bit) != 0 or items.list_names().any(name => {
    if Id.of(name) is none { return false }
    (items.stat("{name}/{record_name}")?.kind == :file) catch io.Error {
      reason: :denied | :not_folder | :link,
      ..,
    } {
      false
    }
  })
}

// Some file systems only count deleted files as free after a sync. One that can't sync is let be.
pub fn Basket.settle(self) { _ = FileControl.sync_filesystem(@items.handle) }

// Making the folder is what claims the id, so two runs can never share an entry.
pub fn Basket.new_entry(self) -> Entry {
  loop {
    // allow(slow-guard): it checks 16 digits.
    id = Id(codec.hex(Random.bytes(item.id_digits / 2)))
    file_details.make_folder("{@path}/items/{id}", 0o700) catch io.Error { reason: :exists, .. } {
      continue
    }

    return @entry(id)
  }
}

pub fn Basket.entry(self, id: Id) -> Entry { Entry { id, folder: @items.subfolder(id) } }

// Returns none if the entry isn't there, as when another run removes it during `work`.
pub fn Basket.with_entry<T: Owned, E>(self, id: Id, work: fn(Entry) -> T fails E | io.Error) -> T? {
  some(work(@entry(id))) catch e {
    if not @items.exists(id) { return none }
    fail e
  }
}

// Returns none if the item has left by the time that `look` ends, however that went. An item never
// returns to its entry, so any other answer is about one that was in the basket throughout.
pub fn Basket.while_held<T: Owned>(self, id: Id, look: fn(Entry) -> T fails io.Error) -> T? {
  try @with_entry(id, entry => {
    seen = look(entry) catch e {
      if entry.has_item() { fail e }
      return none
    }

    if entry.has_item() { some(seen) } else { none }
  })
}

// Root may use every item, and anyone else just their own.
pub fn is_mine(owner: Int) -> Bool { Process.user() == 0 or Process.user() == owner }

// The ids of the entries that this user may use.
pub fn Basket.ids(self) -> List<Id> {
  @items.list_names().filter_map(name => Id.of(name)).filter(id => @may_use(id))
}

pub fn Basket.may_use(self, id: Id) -> Bool {
  found = file_details.metadata_in(@items, id) else return false
  found.kind is :folder and is_mine(found.user)
}

pub fn Entry.has_item(self) -> Bool {
  claim if succeeds and result {
    any io.Folder.exists(folder, path) returned true {
      identical(folder, @folder) and path == item_name
    }
  }

  @folder.exists(item_name)
}

// Returns true if the item has something at `path` below it, or may have, in a part that this user
// can't look into.
pub fn Entry.has_inside(self, path: Str) -> Bool {
  @folder.exists("{item_name}/{path}") catch e {
    match e.reason {
      :link | :not_folder => false
      :denied => true
      else => fail e
    }
  }
}
