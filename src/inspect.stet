// Finds out what a record says about a file and the folders above it.
import file_details
import file_trees
import io
import system
import unix { FileInfo, Metadata }
import ./access
import ./identity { Identity }
import ./item { Account, Parent, Traits }
import ./location { Location }
import ./places

pub fn traits(folder: io.Folder, name: Str) -> Traits {
  found = file_details.metadata_in(folder, name) else fail folder.error(name, :missing)
  is_folder = found.kind is :folder
  bytes = own_bytes(found) + if is_folder { bytes_below(folder, name, found.device) } else { 0 }
  Traits {
    inode: found.inode,
    is_folder,
    bytes: Size.of(bytes) else fail folder.error(name, :too_large),
    created: creation_time(folder, name, found),
  }
}

// `opened` is the folder at `location`. It's described from its handle, since that is the folder
// that the item will really be taken from.
pub fn parents(location: Location, opened: io.Folder) -> List<Parent> {
  root = places.open_folder(location.ancestor(0))
  var chain = List<Parent>()
  for depth in 1..=location.depth() {
    path = location.names[..depth].join("/")
    chain.push(if depth == location.depth() { parent_of(opened) } else { parent_at(root, path) })
  }

  chain
}

pub fn parent_of(opened: io.Folder) -> Parent {
  found = file_details.metadata_of(opened)
  as_parent(
    found,
    creation_time_of(opened.handle, opened, ""),
    is_plain: access.has_no_lists(opened),
  )
}

// Only an open folder can be asked when it was made, and what lists it has.
pub fn parent_at(folder: io.Folder, path: Str) -> Parent {
  parent_of(folder.subfolder(path)) catch io.Error { reason: :denied | :not_folder | :link, .. } {
    found = file_details.metadata_in(folder, path) else fail folder.error(path, :missing)
    as_parent(found, none, is_plain: false)
  }
}

// Describes the deepest thing that can be seen on the way to `folder`, whatever its kind.
pub fn last_on_the_way(folder: Location) -> (Location, Parent)? {
  root = places.open_folder(folder.ancestor(0))
  for depth in reverse 1..=folder.depth() {
    found = parent_at(root, folder.names[..depth].join("/")) catch io.Error {
      reason: :missing | :not_folder | :link | :denied,
      ..,
    } {
      continue
    }

    return (folder.ancestor(depth), found)
  }

  none
}

fn as_parent(found: Metadata, created: Moment?, is_plain: Bool) -> Parent {
  Parent { inode: found.inode, mode: found.mode, owner: owner_of(found), created, is_plain }
}

// Returns none if nothing has that name.
pub fn identity(folder: io.Folder, name: Str) -> Identity? {
  found = try file_details.metadata_in(folder, name)
  created = creation_time(folder, name, found) catch io.Error { reason: :missing, .. } {
    return none
  }

  Identity { inode: found.inode, created }
}

// Returns true if `name` is there, and isn't the file that `seen` describes.
pub fn is_another(folder: io.Folder, name: Str, seen: Traits) -> Bool {
  identity(folder, name) is some(found) and not seen.identity().may_be(found)
}

pub fn owner_of(found: Metadata) -> Account { Account { user: found.user, group: found.group } }

// A file's blocks are only freed with its last name, so each name counts for a share of them.
pub fn own_bytes(found: Metadata) -> Int {
  bytes = found.blocks * 512
  if found.kind is not :folder and found.links > 1 { bytes / found.links } else { bytes }
}

// What this user can't look into isn't counted, but can still be thrown away.
fn bytes_below(folder: io.Folder, name: Str, device: Int) -> Int {
  var total = 0
  file_trees.walk_in(folder.subfolder(name), entry => {
    if entry.event is not :found(_) { return :skip }
    seen = file_trees.metadata_of(entry) catch io.Error { reason: :denied, .. } { none }
    found = seen else return :skip
    if found.device != device { return :skip }
    total += own_bytes(found)
    :enter
  }) catch io.Error { reason: :denied, .. } {}

  total
}

// Only an open file can be asked when it was made, so a pipe or an unreadable file has no answer. A
// link can't be opened, but nor can it be edited, so it was made when it was last modified.
fn creation_time(folder: io.Folder, name: Str, found: Metadata) -> Moment? {
  match found.kind {
    :file => creation_time_of(folder.open(name).handle, folder, name)
    :folder => creation_time_of(folder.subfolder(name).handle, folder, name)
    :link => Moment.from_ms(found.modified.moment().ms())
    else => none
  } catch io.Error { reason: :denied, .. } {
    none
  }
}

// `folder` and `name` are only for the message if it fails.
fn creation_time_of(file: system.OpenFile, folder: io.Folder, name: Str) -> Moment? {
  match FileInfo.id_of(file) {
    :ok(found) => Moment.from_ms((try found.created).floor_div(1_000_000))
    :unsupported => none
    :failed(reason) => fail folder.error(name, reason)
  }
}

// Returns the folders below this one that have one of these inodes, as far as this user can look.
pub fn folders_below(folder: io.Folder, name: Str, inodes: Set<Int>) -> List<Identity> {
  device = file_details.metadata_of(folder).device
  var folders = List<Identity>()
  file_trees.walk_in(folder.subfolder(name), entry => {
    if entry.event is :failed(reason) and reason is not :denied { fail reason }
    if entry.event is not :found(:folder) { return :skip }
    found = file_trees.metadata_of(entry) else return :skip
    if found.device != device { return :skip }
    if inodes.has(found.inode) {
      readable = file_trees.open_entry(entry) catch io.Error { reason: :denied, .. } { none }
      opened = readable else return :skip
      created = creation_time_of(opened.handle, folder, name)
      folders.push(Identity { inode: found.inode, created })
    }

    :enter
  }) catch io.Error { reason: :denied, .. } {}

  folders
}
