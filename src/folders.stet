// Finds the folders in the basket's records that a piece was thrown out of.
import ./item { Id, Item, Record }

pub type Folders { by_inode: Map<Int, List<Item>> }

// One of those folders, and how deep it is in the piece's origin.
pub data Source { id: Id, depth: Size }

pub fn Folders.new(items: [Item]) -> Folders {
  folders = items.filter(found => found.record.traits.is_folder)
  Folders { by_inode: folders.group_by(folder => folder.record.traits.inode) }
}

// Returns them from the top down.
pub fn Folders.above(self, piece: Record) -> List<Source> {
  var sources = List<Source>()
  for index, parent in piece.parents {
    for folder in @by_inode.get(parent.inode) else continue {
      if folder.record.origin.depth() == index + 1 and piece.was_inside(folder.record) {
        sources.push(Source { id: folder.id, depth: index + 1 })
      }
    }
  }

  sources
}
