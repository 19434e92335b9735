// Reads and changes who may use a file on the disk. rights.stet decides who should.
import file_details
import file_trees
import io
import system
import unix { FileControl, FileInfo }
import ./rights { Permissions }

// The attributes that hold a file's own access list, and the one that a folder's new files inherit.
const own_list = "system.posix_acl_access"
const default_list = "system.posix_acl_default"
const list_names: List<Text> = [own_list, default_list]

pub fn permissions(opened: system.OpenFile) -> Permissions {
  found = match FileInfo.stat_of(opened) {
    :ok(seen) => seen
    :failed(reason) => fail reason
  }

  has_access_list = match FileInfo.get_attribute(opened, own_list) {
    :ok(_) => true
    :failed(:missing | :unsupported) => false
    :failed(reason) => fail reason
  }

  Permissions { owner: found.user, mode: found.mode, has_access_list }
}

// Returns false if that can't be told.
pub fn has_no_lists(opened: io.Folder) -> Bool {
  match FileInfo.read_attributes(opened.handle) {
    :ok(names) => not names.any(name => list_names.any(list => name == list.bytes))
    :failed(:unsupported) => true
    :failed(:denied) => false
    :failed(reason) => fail opened.error("", reason)
  }
}

// A folder that's made in the basket inherits the basket's default list, and would pass it on.
pub fn drop_lists(made: io.Folder) {
  if has_no_lists(made) { return }

  // This is the format's version and no entries, which Linux takes as no list.
  empty_list: [u8; 4] = [2, 0, 0, 0]
  for name in list_names {
    if FileControl.set_attribute(made.handle, name, empty_list) is :failed(reason) {
      fail made.error("", reason)
    }
  }
}

// Only root can empty a read-only folder as it is.
pub fn make_folders_writable(top: io.Folder) {
  device = file_details.metadata_of(top).device
  file_trees.walk_in(top, below => {
    if below.event is not :found(:folder) { return :skip }
    if file_trees.metadata_of(below)?.device != device { return :skip }
    if FileControl.chmod_in(below.folder, below.name, 0o700) is :failed(reason) { fail reason }
    :enter
  })
}
