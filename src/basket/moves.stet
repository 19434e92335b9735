// Moving an item into its entry, and out again.
part of basket

// Moves the item that `record` describes out of `parent`, which is the folder at its origin.
pub fn Entry.receive(self, record: Record, parent: io.Folder, name: Str) {
  claim never uses files except [Entry.save_record, io.Folder.rename_new]

  // Nothing enters an entry until its own record is safely there.
  claim before io.Folder.rename_new(source, from, to, _, into) {
    was_saved(self, record)
      and identical(source, parent)
      and from == name
      and to == item_name
      and is_folder(into, @folder)
  }

  @save_record(record)
  parent.rename_new(name, item_name, into: @folder)
}

// Moves the item into `parent`. Returns false if another run has claimed it first.
pub fn Entry.release(self, parent: io.Folder, name: Str) -> Bool {
  // Outside its own entry, all that it does is a rename that can't replace anything.
  claim never uses files except [
    files.read,
    Entry.lock_record,
    io.Folder.create_new,
    io.File.close,
    io.Folder.rename_new,
    io.Folder.remove,
  ]
  claim before io.Folder.rename_new(source, from, to, _, into) {
    identical(source, @folder) and from == item_name and to == name and is_folder(into, parent)
  }

  claim before io.Folder.create_new(folder, _, _, _, _) { identical(folder, @folder) }

  // The entry's name for the item is only removed if the destination is the very same file.
  claim before io.Folder.remove(folder, path, _) {
    identical(folder, @folder)
      and path == item_name
      and any io.Folder.stat(entry, inside) returned some(here) {
        identical(entry, @folder)
          and inside == item_name
          and any io.Folder.stat(destination, outside) returned some(there) {
            identical(destination, parent) and outside == name and here.is_same_file(there)
          }
      }
  }

  _lock = @lock_record(shared: true)
  @folder.create_new(restoring_name, none).close() catch io.Error { reason: :exists, .. } {}
  @folder.rename_new(item_name, name, into: parent) catch e {
    if e.reason is :missing | :exists and not @folder.exists(item_name) { return false }
    if e.reason is not :exists or not @is_also_at(parent, name) { fail e }
    @folder.remove(item_name)
  }

  true
}

// On a disk with no journal, a rename that's cut off can leave a file with both of its names.
fn Entry.is_also_at(self, parent: io.Folder, name: Str) -> Bool {
  here = @folder.stat(item_name) else return false
  here.kind is not :folder and parent.stat(name) is some(there) and here.is_same_file(there)
}

spec fn is_folder(into: read io.Folder?, expected: io.Folder) -> Bool {
  into is some(folder) and identical(folder, expected)
}
