// Finds the pieces that a rebuild lacks because their folder had another path when they went.
import ./identity { Identity }
import ./item { Item }
import ./location { Location }
import ./rebuild

// Returns the items from outside `target` that were still in their folders at the time `at`, and
// haven't been restored.
pub fn outsiders(items: [Item], target: Location, at: Moment) -> List<Item> {
  claim every found in items {
    result.has(found)
      == (found.state is :held | :purging | :purged
        and not target.names.is_prefix_of(found.record.origin.names)
        and rebuild.is_in_time(found.record, at))
  }

  items.filter(found => {
    found.state is not :restored(_)
      and not target.covers(found.record.origin)
      and at <= found.record.discarded
      and not (found.record.creation_time() is some(created) and created > at)
  })
}

// Returns the folders at or below `target` that these pieces are, or were thrown out of.
pub fn recorded_folders(pieces: [Item], target: Location) -> Set<Identity> {
  var folders = Set<Identity>()
  for piece in pieces {
    if piece.record.traits.is_folder { folders.add(piece.record.traits.identity()) }
    for index, parent in piece.record.parents {
      if index + 1 >= target.depth() { folders.add(parent.identity()) }
    }
  }

  folders
}

// Returns the items that were thrown out of one of those folders, at any depth.
pub fn thrown_out_of(items: [Item], folders: Set<Identity>) -> List<Item> {
  claim every found in items {
    result.has(found) == any parent in found.record.parents {
      parent.created is some(made)
        and any folder in folders { folder.inode == parent.inode and folder.created == made }
    }
  }

  items.filter(
    found => found.record.parents.any(parent => parent.identity().is_surely_among(folders))
  )
}

// Returns the inodes of the folders that `thrown_out_of` could match these items with.
pub fn dated_inodes(items: [Item]) -> Set<Int> {
  var inodes = Set<Int>()
  for found in items {
    for parent in found.record.parents {
      if parent.identity().is_dated() { inodes.add(parent.inode) }
    }
  }

  inodes
}
