// Freeing space.
import io
import settings
import unix { FileInfo }
import ./basket { Basket }
import ./folders { Folders }
import ./item { Item }

// A number of bytes, written as 4096, 500M or 2G.
pub data Amount { bytes: Int }

pub Amount is Shown, FromText {
  misfit = "has to be a size, such as 500M or 2G"
  fn text(self) -> Text { "{@bytes}" }
  fn read(text: Str) -> Amount? {
    Amount { bytes: try settings.SizeBase.binary.parse_size(text) }
  }
}

pub type Goal = free(Amount) | available(Amount) | everything

// Returns how many bytes have to be freed, or none if the goal is everything.
pub fn Goal.bytes(self, basket: Basket) -> Int? {
  match self {
    :free(amount) => amount.bytes
    :available(amount) => max(amount.bytes - available_bytes(basket.path), 0)
    :everything => none
  }
}

// Returns how many bytes are still needed, if the sizes in the records make that `by_records`. An
// item can free more or less than its record says, and other runs free space too, so the disk has
// the last word on its room. It's only synced once the records add up, since that can be slow.
pub fn Goal.bytes_still_needed(self, basket: Basket, by_records: Int?) -> Int? {
  if self is not :available(_) { return by_records }
  if @bytes(basket) == 0 { return 0 }
  if by_records != 0 { return by_records }
  basket.settle()
  @bytes(basket)
}

fn available_bytes(path: Path) -> Int {
  match FileInfo.disk_space(path) {
    :ok(space) => space.available
    :failed(reason) => fail io.error(path, reason)
  }
}

// Returns the folders in the basket that lose a piece with `lost`, and so can't be rebuilt in full.
pub fn incomplete_folders(items: [Item], lost: [Item]) -> List<Item> {
  // A piece may have been in another folder before it was restored and thrown away again.
  versions = lost.group_by(piece => piece.record.origin)
  pieces = lost + items.filter(earlier => {
    versions.get(earlier.record.origin) is some(same_path)
      and same_path.any(piece => earlier.came_back_as(piece.record))
  })

  lost_ids = Set.of(lost.map(piece => piece.id))
  kept = Folders(items.filter(other => other.state is :held and not lost_ids.has(other.id)))
  incomplete = kept.above_any(pieces)
  items.filter(other => incomplete.has(other.id))
}
