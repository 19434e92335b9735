// Finds the folders in the basket's records that a piece was thrown out of.
import ./item { Id, Item, Record }

pub type Folders { by_inode: Map<Int, List<Item>> }

// One of those folders, how deep it is in the piece's origin, and when it was thrown away.
pub data Source { id: Id, depth: Size, discarded: Moment }

pub fn Folders.new(items: [Item]) -> Folders {
  folders = items.filter(found => found.record.traits.is_folder)
  Folders { by_inode: folders.group_by(folder => folder.record.traits.inode) }
}

// Returns them from the top down. One that has been renamed is only known by its creation time.
pub fn Folders.above(self, piece: Record) -> List<Source> {
  var sources = List<Source>()
  for index, parent in piece.parents {
    for folder in @by_inode.get(parent.inode) else continue {
      if parent.identity().is_surely(folder.record.traits.identity())
          or (folder.record.origin.depth() == index + 1 and piece.was_inside(folder.record)) {
        sources.push(Source { id: folder.id, depth: index + 1, discarded: folder.record.discarded })
      }
    }
  }

  sources
}

// Returns the folders that any of these pieces was thrown out of.
pub fn Folders.above_any(self, pieces: [Item]) -> Set<Id> {
  var ids = Set<Id>()
  for piece in pieces { ids.extend(@above(piece.record).map(source => source.id)) }
  ids
}

// Returns the folders that still have a piece in the basket, and haven't been restored. If one is
// purged, its record is all that tells that piece's rebuild of the loss.
pub fn with_held_pieces(items: [Item]) -> Set<Id> {
  unrestored = Folders(items.filter(found => found.state is not :restored(_)))
  unrestored.above_any(items.filter(found => found.state is :held))
}
