// Finds the folders in the basket's records that a piece was thrown out of.
import ./item { Id, Item, Record }

pub type Folders { by_inode: Map<Int, List<Item>> }

// One of those folders, and how deep it is in the piece's origin.
pub data Source { id: Id, depth: Size }

pub fn Folders.new(items: [Item]) -> Folders {
  folders = items.filter(found => found.record.traits.is_folder)
  Folders { by_inode: folders.group_by(folder => folder.record.traits.inode) }
}

// Returns them from the top down. One that has been renamed is only known by its creation time.
pub fn Folders.above(self, piece: Record) -> List<Source> {
  var sources = List<Source>()
  for index, parent in piece.parents {
    for folder in @by_inode.get(parent.inode) else continue {
      if (parent.created is not none and parent.created == folder.record.traits.created)
          or (folder.record.origin.depth() == index + 1 and piece.was_inside(folder.record)) {
        sources.push(Source { id: folder.id, depth: index + 1 })
      }
    }
  }

  sources
}

// Returns the folders that any of these pieces was thrown out of.
pub fn Folders.above_any(self, pieces: [Item]) -> Set<Id> {
  var ids = Set<Id>()
  for piece in pieces { ids.extend(@above(piece.record).map(source => source.id)) }
  ids
}
