// Deleting an item, and later its empty entry.
part of basket

// Purges an item, or finishes a purge that was cut off. Calls `report` once the item is beyond
// recovery, which is before it has been deleted. Returns false if there was nothing to do.
pub fn Entry.purge(self, report: fn(Item)) -> Bool {
  // An item is only claimed once the clock has reached the promise in its own record.
  claim before io.Folder.rename(folder, from, _, _, _) {
    identical(folder, @folder)
      and if from == item_name {
        last Entry.read returned some(seen)
          and (every Entry.read(entry) returned _ { identical(entry, self) })
          and last Clock.now returned now
          and seen.record.keep_until <= now
      }
  }

  // It only reads that promise once it has the lock, or a keep could come in between.
  claim before Entry.read(_) {
    any io.Folder.lock(folder, _, shared) returned _ { identical(folder, @folder) and not shared }
  }

  // Only what the purger has claimed is deleted, and only once the claim is on the disk.
  claim before io.Folder.remove_tree(folder, path, _) {
    identical(folder, @folder)
      and path == doomed_name
      and (any io.Folder.sync(synced, _) returned _ { identical(synced, @folder) })
      and after io.Folder.rename returned _ { io.Folder.sync returned _ }
  }

  // The item is claimed whole, and nothing leaves the entry.
  claim before io.Folder.rename(_, from, to, _, into) {
    into is none
      and ((from == item_name and to == doomed_name)
        or (from == record_name and to == purged_record_name))
  }

  claim never uses files except [
    files.read,
    io.Folder.lock,
    io.Folder.rename,
    io.Folder.sync,
    io.Folder.remove_tree,
    access.make_folders_writable,
  ]

  _lock = @try_lock() else return false
  found = @read() else return false
  if found.state is not :purging and not @condemn(found) { return false }
  @make_claim_final()
  report(found)
  @destroy()
  true
}

// Claims the item for the purger. Returns false if it has to be kept, or a restore has it.
// The purger's renames are plain ones, since on NFS `rename_new` takes two steps.
fn Entry.condemn(self, found: Item) -> Bool {
  if not policy.may_purge(found, Clock.now()) { return false }
  @folder.rename(item_name, doomed_name, durable: false) catch io.Error { reason: :missing, .. } {
    return false
  }

  true
}

fn Entry.make_claim_final(self) {
  if @folder.exists(record_name) {
    @folder.rename(record_name, purged_record_name, durable: false)
  }

  // Without this, a power failure could undo the claim and leave a half-deleted item on offer.
  @folder.sync()
}

fn Entry.destroy(self) {
  @folder.remove_tree(doomed_name) catch io.Error { reason: :denied, .. } {
    access.make_folders_writable(@folder)
    @folder.remove_tree(doomed_name)
  }
}

// A put makes its entry just before it locks it, so a new, empty one may be in use.
const arrival_time = 1h

// Removes the entry if its item left before `cutoff`, or if a put gave up on it before then. It
// stays while it notes a stand-in for one of the `needed` folders, or has anything of anyone
// else's.
pub fn Basket.forget(self, entry: Entry, cutoff: Moment, needed: Set<Identity>) {
  changed = file_details.metadata_of(entry.folder).modified.moment()
  if changed > cutoff { return }
  _lock = entry.try_lock() else return
  if entry.state() is none and changed > Clock.now() - arrival_time { return }
  if entry.has_stray() { return }
  if entry.stand_ins().any(note => needed.has(note.original)) { return }
  @remove_if_vacant(entry)
}

// Returns true if it has anything but what the basket leaves in an entry that has no item.
fn Entry.has_stray(self) -> Bool {
  @folder.list().any(found => {
    name = found.name
    is_own = match found.stat.kind {
      :folder => name == draft_name and @folder.list_names(name).is_empty()
      :file => if name == restoring_name or name.starts_with(stand_in_prefix) {
        found.stat.size == 0
      } else {
        name == record_name or name == purged_record_name or file_trees.is_unfinished(name)
      }
      else => false
    }

    not is_own
  })
}

// Removes an entry that its item never reached, or has left. The caller holds its lock.
pub fn Basket.remove_if_vacant(self, entry: Entry) {
  claim before io.Folder.remove_tree(folder, path, _) {
    identical(folder, @items)
      and path == entry.id
      and was_missing(entry, item_name)
      and was_missing(entry, doomed_name)
  }

  if entry.folder.exists(item_name) or entry.folder.exists(doomed_name) { return }

  // If a power failure undoes this, a later purge forgets the entry.
  @items.remove_tree(entry.id, durable: false)
}

spec fn was_missing(entry: Entry, name: Str) -> Bool {
  any io.Folder.exists(folder, path) returned false {
    identical(folder, entry.folder) and path == name
  }
}
