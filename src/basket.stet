// The shared folder. Each item has an entry of its own, a private folder in items/:
//
//     items/ID/record.json   where it came from, saved before the item arrives
//     items/ID/item          the file or folder itself
//     items/ID/restoring     empty, and made before a restore, to say where a missing item went
//     items/ID/doomed        the item, from when the purger claims it until it's deleted
//     items/ID/purged.json   the record, once the purger has claimed the item
//     items/ID/stand-in-…    empty, and names a folder that was made for the item, and its original
//
// An item arrives and leaves by one rename, so it's always whole and in one place. A restore and a
// purge both rename `item`, and the kernel lets only one of them find it. A purge creates nothing,
// so it works on a full disk. Nothing changes an entry after a restore, so its modification time
// says when that was, and no crash can part the two.
//
// A run that fills, keeps or destroys an entry holds its lock, which keeps the purger away
// meanwhile. A keep, or a run that notes a stand-in, locks the record, and restores share that
// lock, so that neither can change the entry just after a restore. Unfinished copies are in items/
// too, as stage.stet explains.
import codec
import file_details
import file_trees
import io
import json
import unix { FileControl, Process }
import ./access
import ./inspect
import ./identity { Identity }
import ./item { Account, Id, Item, Mode, Parent, Record, StandIn, State }
import ./location { Location }
import ./places
import ./policy
import ./rights

const record_name = "record.json"
pub const item_name = "item"
const restoring_name = "restoring"
const doomed_name = "doomed"
const purged_record_name = "purged.json"
const draft_name = "draft"
const stand_in_prefix = "stand-in-"

// Everyone may add a name, and only its owner may move or remove it, as in /tmp.
const shared_mode = 0o1777
const sticky_bit = 0o1000

// A path has at most 4,095 bytes, so no record comes near this. Anyone can plant one that does.
const max_record_bytes = 1 << 20

// The folder that an item came from had such a path too, with at least two bytes for each name.
const max_origin_depth = 2048

pub type Basket {
  pub readonly path: Path,
  pub readonly location: Location,
  pub readonly items: io.Folder,
}

// An item's open folder. Its record and its contents are both reached through this one handle.
pub type Entry { pub readonly id: Id, pub readonly folder: io.Folder }

pub data NotABasket { path: Text }

pub NotABasket is Shown {
  fn text(self) -> LogLine {
    "{@path} isn't a wastebasket. Make one with `wastebasket init`"
  }
}

// The top folder follows the umask. Whoever may enter it may use the basket.
pub fn create(path: Path) {
  make_shared_folder("{path}/ended")
  make_shared_folder("{path}/items")
}

fn make_shared_folder(path: Path) {
  io.make_folders(path)
  file_details.chmod(path, shared_mode)
  io.sync(path)
}

pub fn Basket.open(path: Path) -> Basket {
  items = io.Folder.open_to_edit("{path}/items") catch io.Error {
    reason: :missing | :not_folder,
    ..,
  } {
    fail NotABasket { path: path.display() }
  }

  if io.stat("{path}/ended")?.kind != :folder or not is_items_folder(items) {
    fail NotABasket { path: path.display() }
  }

  Basket { path, location: places.real_location(path), items }
}

// Anyone can have a folder named items. A basket's has the mode from `create`, or else its records.
fn is_items_folder(items: io.Folder) -> Bool {
  (file_details.metadata_of(items).mode & sticky_bit) != 0 or items.list_names().any(name => {
    if Id.of(name) is none { return false }
    (items.stat("{name}/{record_name}")?.kind == :file) catch io.Error {
      reason: :denied | :not_folder | :link,
      ..,
    } {
      false
    }
  })
}

// Some file systems only count deleted files as free after a sync. One that can't sync is let be.
pub fn Basket.settle(self) { _ = FileControl.sync_filesystem(@items.handle) }

// Making the folder is what claims the id, so two runs can never share an entry.
pub fn Basket.new_entry(self) -> Entry {
  loop {
    // allow(slow-guard): it checks 16 digits.
    id = Id(codec.hex(Random.bytes(item.id_digits / 2)))
    file_details.make_folder("{@path}/items/{id}", 0o700) catch io.Error { reason: :exists, .. } {
      continue
    }

    return @entry(id)
  }
}

pub fn Basket.entry(self, id: Id) -> Entry { Entry { id, folder: @items.subfolder(id) } }

// Returns none if the entry isn't there, as when another run removes it during `work`.
pub fn Basket.with_entry<T: Owned, E>(self, id: Id, work: fn(Entry) -> T fails E | io.Error) -> T? {
  some(work(@entry(id))) catch e {
    if not @items.exists(id) { return none }
    fail e
  }
}

// Returns none if the item has left by the time that `look` ends, however that went. An item never
// returns to its entry, so any other answer is about one that was in the basket throughout.
pub fn Basket.while_held<T: Owned>(self, id: Id, look: fn(Entry) -> T fails io.Error) -> T? {
  try @with_entry(id, entry => {
    seen = look(entry) catch e {
      if entry.has_item() { fail e }
      return none
    }

    if entry.has_item() { some(seen) } else { none }
  })
}

pub fn Entry.has_item(self) -> Bool {
  claim if succeeds and result {
    any io.Folder.exists(folder, path) returned true {
      identical(folder, @folder) and path == item_name
    }
  }

  @folder.exists(item_name)
}

// Removes an entry that its item never reached, or has left. The caller holds its lock.
pub fn Basket.remove_if_vacant(self, entry: Entry) {
  claim before io.Folder.remove_tree(folder, path, _) {
    identical(folder, @items)
      and path == entry.id
      and was_missing(entry, item_name)
      and was_missing(entry, doomed_name)
  }

  if entry.folder.exists(item_name) or entry.folder.exists(doomed_name) { return }

  // If a power failure undoes this, a later purge forgets the entry.
  @items.remove_tree(entry.id, durable: false)
}

spec fn was_missing(entry: Entry, name: Str) -> Bool {
  any io.Folder.exists(folder, path) returned false {
    identical(folder, entry.folder) and path == name
  }
}

// A put makes its entry just before it locks it, so a new, empty one may be in use.
const arrival_time = 1h

// Removes the entry if its item left before `cutoff`, or if a put gave up on it before then. It
// stays while it notes a stand-in for one of the `needed` folders, or has anything of anyone
// else's.
pub fn Basket.forget(self, entry: Entry, cutoff: Moment, needed: Set<Identity>) {
  changed = file_details.metadata_of(entry.folder).modified.moment()
  if changed > cutoff { return }
  _lock = entry.try_lock() else return
  if entry.state() is none and changed > Clock.now() - arrival_time { return }
  if entry.has_stray() { return }
  if entry.stand_ins().any(note => needed.has(note.original)) { return }
  @remove_if_vacant(entry)
}

// Returns true if it has anything but what the basket leaves in an entry that has no item.
fn Entry.has_stray(self) -> Bool {
  @folder.list().any(found => {
    name = found.name
    is_own = match found.stat.kind {
      :folder => name == draft_name and @folder.list_names(name).is_empty()
      :file => if name == restoring_name or name.starts_with(stand_in_prefix) {
        found.stat.size == 0
      } else {
        name == record_name or name == purged_record_name or file_trees.is_unfinished(name)
      }
      else => false
    }

    not is_own
  })
}

// Makes a folder like one that has gone, unless the name is taken. It's prepared in a spare entry
// and then moved, so that a crash can't leave it with the wrong owner or mode, or without a note
// in the entry of its `piece` that it stands in for `original`.
pub fn Basket.make_folder(
  self,
  parent: io.Folder,
  name: Str,
  like: Parent,
  owner: Account,
  piece: Id,
  original: Identity,
) {
  // Outside the basket, all that it does is a rename that can't replace anything.
  claim never uses files except [
    files.read,
    io.Folder.lock,
    io.Folder.make_folders,
    file_details.set_metadata,
    access.drop_lists,
    io.Folder.sync,
    io.Folder.rename_new,
    Basket.new_entry,
    Entry.note_stand_in,
    Basket.remove_if_vacant,
  ]
  claim before io.Folder.rename_new(_, _, to, _, into) { to == name and is_folder(into, parent) }

  // By then it has been given the mode that suits its real owner, group and lists, and the old
  // ones.
  claim before io.Folder.rename_new(source, from, _, _, _) {
    last file_details.set_metadata<io.Folder>(changed, path, mode, _, _, user, group) returned _
      and path == ""
      and user is none
      and group is none
      and (any io.Folder.subfolder(above, below) returned opened {
        identical(above, source) and below == from and identical(opened, changed)
      })
      and last inspect.parent_of(seen) returned found
      and identical(seen, changed)
      and mode == rights.narrowed(Parent { ..found, mode: like.mode | 0o700 }, like)
  }

  spare = @new_entry()
  _lock = spare.folder.lock()
  spare.move_new_folder(parent, name, like, owner, (made, mode) => {
    @entry(piece).note_stand_in(made, original, mode)
  }) catch e {
    @remove_if_vacant(spare)
    if e.reason is :exists { return }
    fail e
  }

  @remove_if_vacant(spare)
}

fn Entry.move_new_folder(
  self,
  parent: io.Folder,
  name: Str,
  like: Parent,
  owner: Account,
  before_move: fn(Identity, Mode) fails io.Error,
) {
  @folder.make_folders(draft_name, durable: false)
  draft = @folder.subfolder(draft_name)
  access.drop_lists(draft)
  if Process.user() == 0 {
    file_details.set_metadata(draft, user: owner.user, group: owner.group)
  } else {
    // A patron can only give it a group that they're in.
    file_details.set_metadata(draft, group: owner.group) catch io.Error {
      reason: :denied | :invalid,
      ..,
    } {}
  }

  // Its owner has to be able to put the pieces in it.
  made = inspect.parent_of(draft)
  mode = rights.narrowed(Parent { ..made, mode: like.mode | 0o700 }, like)
  file_details.set_metadata(draft, mode: mode)
  draft.sync()
  before_move(made.identity(), mode)
  @folder.rename_new(draft_name, name, into: parent)
}

// Fails with :missing if the item has left.
fn Entry.note_stand_in(self, made: Identity, original: Identity, mode: Mode) {
  _lock = @lock_record(shared: false)
  if not @has_item() { fail @folder.error(item_name, :missing) }
  name = "{stand_in_prefix}{made.label()}_{original.label()}_{mode.to_radix(8)}"
  @folder.create_new(name, none).close() catch io.Error { reason: :exists, .. } {}
  @folder.sync()
}

fn Entry.stand_ins(self) -> List<StandIn> {
  @folder.list_names().filter_map(name => {
    match (try name.strip_prefix(stand_in_prefix)).split('_').list() {
      [made, original, mode] => StandIn {
        made: try Identity.from_label(made),
        original: try Identity.from_label(original),
        mode: try Mode.of(try mode.parse_digits(8)),
      }
      [made] => StandIn {
        made: try Identity.from_label(made),
        original: try @own_identity(),
        mode: none,
      }
      else => none
    }
  })
}

// Earlier versions only noted a stand-in for the entry's own purged folder, and didn't name that.
// If the record is damaged, the stand-in is taken for somebody's new folder.
fn Entry.own_identity(self) -> Identity? {
  @record().traits.identity() catch _ { none }
}

// The notes that can be believed about a folder of that owner's. One that's made for a patron's
// piece is always that patron's.
pub fn Entry.stand_ins_of(self, owner: Int) -> List<StandIn> {
  if @keeper() is some(keeper) and (keeper.user == 0 or keeper.user == owner) {
    @stand_ins()
  } else {
    []
  }
}

pub fn Entry.save_record(self, record: Record) {
  claim if succeeds { was_saved(self, record) }
  claim io.Folder.save.calls.size <= 1

  @folder.save(record_name, json.encode(record))
}

// This record has been saved in this entry, durably.
spec fn was_saved(entry: Entry, record: Record) -> Bool {
  any io.Folder.save(folder, name, contents, _, durable) returned _ {
    identical(folder, entry.folder)
      and name == record_name
      and contents == json.encode(record).bytes
      and durable
  }
}

// Moves the item that `record` describes out of `parent`, which is the folder at its origin.
pub fn Entry.receive(self, record: Record, parent: io.Folder, name: Str) {
  claim never uses files except [Entry.save_record, io.Folder.rename_new]

  // Nothing enters an entry until its own record is safely there.
  claim before io.Folder.rename_new(source, from, to, _, into) {
    was_saved(self, record)
      and identical(source, parent)
      and from == name
      and to == item_name
      and is_folder(into, @folder)
  }

  @save_record(record)
  parent.rename_new(name, item_name, into: @folder)
}

spec fn is_folder(into: read io.Folder?, expected: io.Folder) -> Bool {
  into is some(folder) and identical(folder, expected)
}

// Moves the item into `parent`. Returns false if another run has claimed it first.
pub fn Entry.release(self, parent: io.Folder, name: Str) -> Bool {
  // Outside its own entry, all that it does is a rename that can't replace anything.
  claim never uses files except [
    files.read,
    Entry.lock_record,
    io.Folder.create_new,
    io.File.close,
    io.Folder.rename_new,
    io.Folder.remove,
  ]
  claim before io.Folder.rename_new(source, from, to, _, into) {
    identical(source, @folder) and from == item_name and to == name and is_folder(into, parent)
  }

  claim before io.Folder.create_new(folder, _, _, _, _) { identical(folder, @folder) }

  // The entry's name for the item is only removed if the destination is the very same file.
  claim before io.Folder.remove(folder, path, _) {
    identical(folder, @folder)
      and path == item_name
      and any io.Folder.stat(entry, inside) returned some(here) {
        identical(entry, @folder)
          and inside == item_name
          and any io.Folder.stat(destination, outside) returned some(there) {
            identical(destination, parent) and outside == name and here.is_same_file(there)
          }
      }
  }

  _lock = @lock_record(shared: true)
  @folder.create_new(restoring_name, none).close() catch io.Error { reason: :exists, .. } {}
  @folder.rename_new(item_name, name, into: parent) catch e {
    if e.reason is :missing | :exists and not @folder.exists(item_name) { return false }
    if e.reason is not :exists or not @is_also_at(parent, name) { fail e }
    @folder.remove(item_name)
  }

  true
}

// On a disk with no journal, a rename that's cut off can leave a file with both of its names.
fn Entry.is_also_at(self, parent: io.Folder, name: Str) -> Bool {
  here = @folder.stat(item_name) else return false
  here.kind is not :folder and parent.stat(name) is some(there) and here.is_same_file(there)
}

// Returns none if the item hasn't arrived.
fn Entry.state(self) -> State? {
  names = @folder.list_names()
  if names.has(item_name) { return :held }
  if names.has(doomed_name) { return :purging }
  if names.has(purged_record_name) { return :purged }
  if not names.has(restoring_name) { return none }
  :restored(file_details.metadata_of(@folder).modified.moment())
}

// The purger may rename the record at any moment, so its old name is tried first.
fn Entry.record(self) -> Record {
  claim if succeeds { was_read(self, result) }

  // No record gets any further that's deeper than a folder of 4,095 bytes and a name in it.
  claim if succeeds { result.origin.names.size <= 4095 / 2 + 1 }

  saved = @folder.read(record_name, max_record_bytes) catch io.Error { reason: :missing, .. } {
    @folder.read(purged_record_name, max_record_bytes)
  }

  record = json.decode_saved<Record>(saved)
  if record.origin.depth() > max_origin_depth { fail @folder.error(record_name, :too_large) }
  record
}

// This record has been read from this entry.
spec fn was_read(entry: Entry, record: Record) -> Bool {
  any io.Folder.read(folder, name, _) returned saved {
    identical(folder, entry.folder)
      and (name == record_name or name == purged_record_name)
      and json.decode_saved<Record>(saved) returns found
      and found == record
  }
}

pub fn Entry.read(self) -> Item? {
  claim if succeeds and result is some(found) { found.id == @id and was_read(self, found.record) }

  state = try @state()
  record = @record() catch io.Error(e) {
    // An entry that's being forgotten loses its files one at a time.
    if e.reason is :missing and @state() is none | some(:restored(_)) { return none }
    fail e
  }

  Item { id: @id, record, state, keeper: @keeper() }
}

// A folder that others can write in isn't its owner's word. A patron could have moved such a folder
// of root's into the basket, and filled it.
fn Entry.keeper(self) -> Account? {
  claim if succeeds and result is some(account) {
    any file_details.metadata_of<io.Folder>(folder) returned seen {
      identical(folder, @folder) and seen.user == account.user and (seen.mode & 0o022) == 0
    }
  }

  found = file_details.metadata_of(@folder)
  if (found.mode & 0o022) == 0 { inspect.owner_of(found) } else { none }
}

// Returns true if the item has something at `path` below it, or may have, in a part that this user
// can't look into.
pub fn Entry.has_inside(self, path: Str) -> Bool {
  @folder.exists("{item_name}/{path}") catch e {
    match e.reason {
      :link | :not_folder => false
      :denied => true
      else => fail e
    }
  }
}

// Returns none if another run is working on this entry.
fn Entry.try_lock(self) -> io.Lock? {
  @folder.lock(0s) catch io.Error { reason: :busy, .. } { none }
}

// Waits for the lock, but returns none once there's no item, since a purger that has claimed one
// may take minutes to delete it.
pub fn Entry.lock_while_held(self) -> io.Lock? {
  while @has_item() {
    return @folder.lock(50ms) catch io.Error { reason: :busy, .. } { continue }
  }

  none
}

// The lock lasts until the file is closed. It isn't the entry's own, so that a restore and a purge
// never hold each other up.
pub fn Entry.lock_record(self, shared: Bool) -> io.File {
  // It makes no file and writes to none.
  claim never uses files except [files.read, io.Folder.open_to_write, io.File.lock]
  claim before io.Folder.open_to_write(_, _, create, _, _) { not create }

  loop {
    // On NFS, an exclusive lock needs a file that's open for writing.
    locked = with_record_name(name => {
      if shared { @folder.open(name) } else { @folder.open_to_write(name, create: false) }
    })

    locked.lock(shared: shared)

    // A keep may have replaced it meanwhile, and the next one will lock the new file.
    current = with_record_name(name => @folder.open(name))
    if current.stat().is_same_file(locked.stat()) { return locked }
  }
}

fn with_record_name(open: fn(Str) -> io.File fails io.Error) -> io.File {
  open(record_name) catch io.Error { reason: :missing, .. } { open(purged_record_name) }
}

// Purges an item, or finishes a purge that was cut off. Calls `report` once the item is beyond
// recovery, which is before it has been deleted. Returns false if there was nothing to do.
pub fn Entry.purge(self, report: fn(Item)) -> Bool {
  // An item is only claimed once the clock has reached the promise in its own record.
  claim before io.Folder.rename(folder, from, _, _, _) {
    identical(folder, @folder)
      and if from == item_name {
        last Entry.read returned some(seen)
          and (every Entry.read(entry) returned _ { identical(entry, self) })
          and last Clock.now returned now
          and seen.record.keep_until <= now
      }
  }

  // It only reads that promise once it has the lock, or a keep could come in between.
  claim before Entry.read(_) {
    any io.Folder.lock(folder, _, shared) returned _ { identical(folder, @folder) and not shared }
  }

  // Only what the purger has claimed is deleted, and only once the claim is on the disk.
  claim before io.Folder.remove_tree(folder, path, _) {
    identical(folder, @folder)
      and path == doomed_name
      and (any io.Folder.sync(synced, _) returned _ { identical(synced, @folder) })
      and after io.Folder.rename returned _ { io.Folder.sync returned _ }
  }

  // The item is claimed whole, and nothing leaves the entry.
  claim before io.Folder.rename(_, from, to, _, into) {
    into is none
      and ((from == item_name and to == doomed_name)
        or (from == record_name and to == purged_record_name))
  }

  claim never uses files except [
    files.read,
    io.Folder.lock,
    io.Folder.rename,
    io.Folder.sync,
    io.Folder.remove_tree,
    access.make_folders_writable,
  ]

  _lock = @try_lock() else return false
  found = @read() else return false
  if found.state is not :purging and not @condemn(found) { return false }
  @make_claim_final()
  report(found)
  @destroy()
  true
}

// Claims the item for the purger. Returns false if it has to be kept, or a restore has it.
// The purger's renames are plain ones, since on NFS `rename_new` takes two steps.
fn Entry.condemn(self, found: Item) -> Bool {
  if not policy.may_purge(found, Clock.now()) { return false }
  @folder.rename(item_name, doomed_name, durable: false) catch io.Error { reason: :missing, .. } {
    return false
  }

  true
}

fn Entry.make_claim_final(self) {
  if @folder.exists(record_name) {
    @folder.rename(record_name, purged_record_name, durable: false)
  }

  // Without this, a power failure could undo the claim and leave a half-deleted item on offer.
  @folder.sync()
}

fn Entry.destroy(self) {
  @folder.remove_tree(doomed_name) catch io.Error { reason: :denied, .. } {
    access.make_folders_writable(@folder)
    @folder.remove_tree(doomed_name)
  }
}

// Root may use every item, and anyone else just their own.
pub fn is_mine(owner: Int) -> Bool { Process.user() == 0 or Process.user() == owner }

// The ids of the entries that this user may use.
pub fn Basket.ids(self) -> List<Id> {
  @items.list_names().filter_map(name => Id.of(name)).filter(id => @may_use(id))
}

pub fn Basket.may_use(self, id: Id) -> Bool {
  found = file_details.metadata_in(@items, id) else return false
  found.kind is :folder and is_mine(found.user)
}

pub fn Basket.find(self, id: Id) -> Item? { try @with_entry(id, entry => entry.read()) }

pub data Damage {
  id: Id,
  reason: Text,
  may_pass: Bool,  // The system failed, and the entry itself may be fine.
}

pub data Contents { items: List<Item>, damaged: List<Damage> }

// Reads this user's items, in time order. A damaged entry mustn't put the others out of reach.
pub fn Basket.contents(self) -> Contents {
  var items = List<Item>(), damaged = List<Damage>()
  for id in @ids() {
    found = @find(id) catch e {
      may_pass = e is io.Error(failure) and failure.reason is :other | :too_many | :busy
      damaged.push(Damage { id, reason: "{e}", may_pass })
      continue
    }

    if found is some(present) { items.push(present) }
  }

  Contents { items: item.in_time_order(items), damaged }
}
