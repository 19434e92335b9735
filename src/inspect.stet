// Finds out what a record says about a file and the folders above it.
import file_details
import file_trees
import io
import unix { FileInfo, Metadata }
import ./item { Account, Parent, Traits }
import ./location { Location }
import ./places

pub fn traits(folder: io.Folder, name: Str) -> Traits {
  found = file_details.metadata_in(folder, name) else fail folder.error(name, :missing)
  is_folder = found.kind is :folder
  bytes = own_bytes(found) + if is_folder { bytes_below(folder, name, found.device) } else { 0 }
  Traits {
    inode: found.inode,
    is_folder,
    bytes: Size.of(bytes) else fail folder.error(name, :too_large),
    created: creation_time(folder, name, found),
  }
}

// `opened` is the folder at `location`. It's described from its handle, since that is the folder
// that the item will really be taken from.
pub fn parents(location: Location, opened: io.Folder) -> List<Parent> {
  root = places.open_folder(location.ancestor(0))
  var chain = List<Parent>()
  for depth in 1..=location.depth() {
    path = location.names[..depth].join("/")
    found = if depth == location.depth() {
      file_details.metadata_of(opened)
    } else {
      file_details.metadata_in(root, path) else fail root.error(path, :missing)
    }

    chain.push(Parent { inode: found.inode, mode: found.mode, owner: owner_of(found) })
  }

  chain
}

pub fn owner_of(found: Metadata) -> Account { Account { user: found.user, group: found.group } }

// A file's blocks are only freed with its last name, so each name counts for a share of them.
fn own_bytes(found: Metadata) -> Int {
  bytes = found.blocks * 512
  if found.kind is not :folder and found.links > 1 { bytes / found.links } else { bytes }
}

// What this user can't look into isn't counted, but can still be thrown away.
fn bytes_below(folder: io.Folder, name: Str, device: Int) -> Int {
  var total = 0
  file_trees.walk_in(folder.subfolder(name), entry => {
    if entry.event is not :found(_) { return :skip }
    seen = file_trees.metadata_of(entry) catch io.Error { reason: :denied, .. } { none }
    found = seen else return :skip
    if found.device != device { return :skip }
    total += own_bytes(found)
    :enter
  }) catch io.Error { reason: :denied, .. } {}

  total
}

// Only an open file can be asked when it was made, so a link or an unreadable file has no answer.
fn creation_time(folder: io.Folder, name: Str, found: Metadata) -> Moment? {
  answer = match found.kind {
    :file => FileInfo.id_of(folder.open(name).handle)
    :folder => FileInfo.id_of(folder.subfolder(name).handle)
    else => return none
  } catch io.Error { reason: :denied, .. } {
    return none
  }

  match answer {
    :ok(identity) => Moment.from_ms((try identity.created).floor_div(1_000_000))
    :unsupported => none
    :failed(reason) => fail folder.error(name, reason)
  }
}
