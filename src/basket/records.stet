// Saving an entry's record, and reading what has become of its item.
part of basket

// A path has at most 4,095 bytes, so no record comes near this. Anyone can plant one that does.
const max_record_bytes = 1 << 20

// The folder that an item came from had such a path too, with at least two bytes for each name.
const max_origin_depth = 2048

pub fn Entry.save_record(self, record: Record) {
  claim if succeeds { was_saved(self, record) }
  claim io.Folder.save.calls.size <= 1

  @folder.save(record_name, json.encode(record))
}

// This record has been saved in this entry, durably.
spec fn was_saved(entry: Entry, record: Record) -> Bool {
  any io.Folder.save(folder, name, contents, _, durable) returned _ {
    identical(folder, entry.folder)
      and name == record_name
      and contents == json.encode(record).bytes
      and durable
  }
}

// Returns none if the item hasn't arrived.
fn Entry.state(self) -> State? {
  names = @folder.list_names()
  if names.has(item_name) { return :held }
  if names.has(doomed_name) { return :purging }
  if names.has(purged_record_name) { return :purged }
  if not names.has(restoring_name) { return none }
  :restored(file_details.metadata_of(@folder).modified.moment())
}

// The purger may rename the record at any moment, so its old name is tried first.
fn Entry.record(self) -> Record {
  claim if succeeds { was_read(self, result) }

  // No record gets any further that's deeper than a folder of 4,095 bytes and a name in it.
  claim if succeeds { result.origin.names.size <= 4095 / 2 + 1 }

  saved = @folder.read(record_name, max_record_bytes) catch io.Error { reason: :missing, .. } {
    @folder.read(purged_record_name, max_record_bytes)
  }

  record = json.decode_saved<Record>(saved)
  if record.origin.depth() > max_origin_depth { fail @folder.error(record_name, :too_large) }
  record
}

// This record has been read from this entry.
spec fn was_read(entry: Entry, record: Record) -> Bool {
  any io.Folder.read(folder, name, _) returned saved {
    identical(folder, entry.folder)
      and (name == record_name or name == purged_record_name)
      and json.decode_saved<Record>(saved) returns found
      and found == record
  }
}

pub fn Entry.read(self) -> Item? {
  claim if succeeds and result is some(found) { found.id == @id and was_read(self, found.record) }

  state = try @state()
  record = @record() catch io.Error(e) {
    // An entry that's being forgotten loses its files one at a time.
    if e.reason is :missing and @state() is none | some(:restored(_)) { return none }
    fail e
  }

  Item { id: @id, record, state, keeper: @keeper() }
}

// A folder that others can write in isn't its owner's word. A patron could have moved such a folder
// of root's into the basket, and filled it.
fn Entry.keeper(self) -> Account? {
  claim if succeeds and result is some(account) {
    any file_details.metadata_of<io.Folder>(folder) returned seen {
      identical(folder, @folder) and seen.user == account.user and (seen.mode & 0o022) == 0
    }
  }

  found = file_details.metadata_of(@folder)
  if (found.mode & 0o022) == 0 { inspect.owner_of(found) } else { none }
}

pub fn Basket.find(self, id: Id) -> Item? { try @with_entry(id, entry => entry.read()) }

pub data Damage {
  id: Id,
  reason: Text,
  may_pass: Bool,  // The system failed, and the entry itself may be fine.
}

pub data Contents { items: List<Item>, damaged: List<Damage> }

// Returns true if an entry couldn't be read this time, and may hold a good item.
pub fn Contents.may_lack_item(self) -> Bool { @damaged.any(damage => damage.may_pass) }

// Reads this user's items, in time order. A damaged entry mustn't put the others out of reach.
pub fn Basket.contents(self) -> Contents {
  var items = List<Item>(), damaged = List<Damage>()
  for id in @ids() {
    found = @find(id) catch e {
      may_pass = e is io.Error(failure) and failure.reason is :other | :too_many | :busy
      damaged.push(Damage { id, reason: "{e}", may_pass })
      continue
    }

    if found is some(present) { items.push(present) }
  }

  Contents { items: item.in_time_order(items), damaged }
}
