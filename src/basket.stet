// The shared folder. Each item has an entry of its own, a private folder in items/:
//
//     items/ID/record.json   where it came from, saved before the item arrives
//     items/ID/item          the file or folder itself
//
// An item arrives and leaves by one rename, so it's always whole and in one place.
import codec
import file_details
import io
import json
import ./item { Id, Record }
import ./location { Location }
import ./places

const record_name = "record.json"
pub const item_name = "item"

// Everyone may add a name, and only its owner may move or remove it, as in /tmp.
const shared_mode = 0o1777

pub type Basket { path: Path, pub readonly location: Location, items: io.Folder }

// An item's open folder. Its record and its contents are both reached through this one handle.
pub type Entry { pub readonly id: Id, pub readonly folder: io.Folder }

pub data NotABasket { path: Text }

pub NotABasket is Shown {
  fn text(self) -> LogLine {
    "{@path} isn't a wastebasket. Make one with `wastebasket init`"
  }
}

// The top folder follows the umask. Whoever may enter it may use the basket.
pub fn create(path: Path) {
  io.make_folders("{path}/items")
  file_details.chmod("{path}/items", shared_mode)
  io.sync("{path}/items")
}

pub fn Basket.open(path: Path) -> Basket {
  items = io.Folder.open_to_edit("{path}/items") catch io.Error { reason: :missing, .. } {
    fail NotABasket { path: path.display() }
  }

  Basket { path, location: places.real_location(path), items }
}

// Making the folder is what claims the id, so two runs can never share an entry.
pub fn Basket.new_entry(self) -> Entry {
  loop {
    id = Id(codec.hex(Random.bytes(item.id_digits / 2)))
    file_details.make_folder("{@path}/items/{id}", 0o700) catch io.Error { reason: :exists, .. } {
      continue
    }

    return @entry(id)
  }
}

pub fn Basket.entry(self, id: Id) -> Entry { Entry { id, folder: @items.subfolder(id) } }

// Removes an entry that its item never reached, or has left.
pub fn Basket.remove_if_vacant(self, entry: Entry) {
  if not entry.folder.exists(item_name) { @items.remove_tree(entry.id) }
}

pub fn Entry.save_record(self, record: Record) { @folder.save(record_name, json.encode(record)) }

// Moves the item that `record` describes out of `parent`, which is the folder at its origin.
pub fn Entry.receive(self, record: Record, parent: io.Folder, name: Str) {
  // Nothing enters the basket until its record is safely on the disk.
  claim before io.Folder.rename_new(_, _, _, _, _) { io.Folder.save returned _ }

  @save_record(record)
  parent.rename_new(name, item_name, into: @folder)
}
