// An entry has two locks.
//
// A run that fills, keeps or destroys an entry locks its folder, which keeps the purger away
// meanwhile. A keep, or a run that notes a stand-in, locks the record, and restores share that
// lock, so that neither can change the entry just after a restore.
part of basket

// Returns none if another run is working on this entry.
fn Entry.try_lock(self) -> io.Lock? {
  @folder.lock(0s) catch io.Error { reason: :busy, .. } { none }
}

// Waits for the lock, but returns none once there's no item, since a purger that has claimed one
// may take minutes to delete it.
pub fn Entry.lock_while_held(self) -> io.Lock? {
  while @has_item() {
    return @folder.lock(50ms) catch io.Error { reason: :busy, .. } { continue }
  }

  none
}

// The lock lasts until the file is closed. It isn't the entry's own, so that a restore and a purge
// never hold each other up.
pub fn Entry.lock_record(self, shared: Bool) -> io.File {
  // It makes no file and writes to none.
  claim never uses files except [files.read, io.Folder.open_to_write, io.File.lock]
  claim before io.Folder.open_to_write(_, _, create, _, _) { not create }

  loop {
    // On NFS, an exclusive lock needs a file that's open for writing.
    locked = with_record_name(name => {
      if shared { @folder.open(name) } else { @folder.open_to_write(name, create: false) }
    })

    locked.lock(shared: shared)

    // A keep may have replaced it meanwhile, and the next one will lock the new file.
    current = with_record_name(name => @folder.open(name))
    if current.stat().is_same_file(locked.stat()) { return locked }
  }
}

fn with_record_name(open: fn(Str) -> io.File fails io.Error) -> io.File {
  open(record_name) catch io.Error { reason: :missing, .. } { open(purged_record_name) }
}
