// Freeing space.
import io
import settings
import unix { FileInfo }
import ./basket { Basket }
import ./item { Item }

// A number of bytes, written as 4096, 500M or 2G.
pub data Amount { bytes: Int }

pub Amount is Shown, FromText {
  misfit = "has to be a size, such as 500M or 2G"
  fn text(self) -> Text { "{@bytes}" }
  fn read(text: Str) -> Amount? {
    Amount { bytes: try settings.SizeBase.binary.parse_size(text) }
  }
}

pub type Goal = free(Amount) | available(Amount) | everything

// Returns how many bytes have to be freed, or none if the goal is everything.
pub fn Goal.bytes(self, basket: Basket) -> Int? {
  match self {
    :free(amount) => amount.bytes
    :available(amount) => max(amount.bytes - available_bytes(basket.path), 0)
    :everything => none
  }
}

// Returns how many bytes are still needed, once the sizes in the records add up to the goal. Those
// can be wrong, as for a file with another hard link, so the disk has the last word on its room.
pub fn Goal.bytes_still_needed(self, basket: Basket) -> Int? {
  if self is not :available(_) or @bytes(basket) == 0 { return 0 }
  basket.settle()
  @bytes(basket)
}

fn available_bytes(path: Path) -> Int {
  match FileInfo.disk_space(path) {
    :ok(space) => space.available
    :failed(reason) => fail io.error(path, reason)
  }
}

// Returns the folders in the basket that lose a piece with `lost`, and so can't be rebuilt in full.
pub fn incomplete_folders(items: [Item], lost: [Item]) -> List<Item> {
  // A piece may have been in another folder before it was restored and thrown away again.
  versions = lost.group_by(piece => piece.record.origin)
  pieces = lost + items.filter(earlier => {
    versions.get(earlier.record.origin) is some(same_path)
      and same_path.any(piece => earlier.came_back_as(piece.record))
  })

  // Positions in `pieces`, by the depth and inode of each folder above them.
  var losses = Map<(Int, Int), List<Int>>()
  for position, piece in pieces {
    for index, folder in piece.record.parents {
      losses.get_or_insert((index + 1, folder.inode), []).push(position)
    }
  }

  lost_ids = Set.of(lost.map(piece => piece.id))
  items.filter(other => {
    other.state is :held
      and not lost_ids.has(other.id)
      and losses.get((other.record.origin.depth(), other.record.traits.inode)) is some(positions)
      and positions.any(position => pieces[position].record.was_inside(other.record))
  })
}
