// Freeing space.
import io
import settings
import unix { FileInfo }
import ./basket { Basket }
import ./folders { Folders }
import ./item { Item }

// A number of bytes, written as 4096, 500M or 2G.
pub data Amount { bytes: Int }

pub Amount is Shown, FromText {
  misfit = "has to be a size, such as 500M or 2G"
  fn text(self) -> Text { "{@bytes}" }
  fn read(text: Str) -> Amount? {
    Amount { bytes: try settings.SizeBase.binary.parse_size(text) }
  }
}

pub type Goal = free(Amount) | available(Amount) | everything

// What a purge still has to free, and how it tells.
pub type Need =
  | everything
  | by_records(bytes: Int)
  // An item can free more or less than its record says, and other runs free space too. So the disk
  // has the last word on its room, and `estimate` only says when a sync is worth its time.
  | by_disk(room: Amount, estimate: Int)

// A dry run changes nothing on the disk, so it has only the records to go by.
pub fn Goal.need(self, basket: Basket, is_dry_run: Bool) -> Need {
  match self {
    :everything => :everything
    :free(amount) => :by_records(amount.bytes)
    :available(room) if is_dry_run => :by_records(missing_bytes(basket, room))
    :available(room) => :by_disk(room, missing_bytes(basket, room))
  }
}

// Takes off the size in a purged item's record.
pub fn Need.reduce(edit self, freed: Size) {
  match edit self {
    :everything => {}
    :by_records(bytes) | :by_disk(_, bytes) => bytes = max(bytes - freed, 0)
  }
}

pub fn Need.is_met(edit self, basket: Basket) -> Bool {
  match edit self {
    :everything => false
    :by_records(bytes) => bytes == 0
    :by_disk(room, estimate) => {
      if estimate > 0 { return missing_bytes(basket, room) == 0 }
      estimate = missing_once_settled(basket, room)
      estimate == 0
    }
  }
}

// Returns how many bytes are missing, once there's nothing left to purge.
pub fn Need.shortfall(self, basket: Basket) -> Int {
  match self {
    :everything => 0
    :by_records(bytes) => bytes
    :by_disk(room, _) => missing_once_settled(basket, room)
  }
}

fn missing_bytes(basket: Basket, room: Amount) -> Int {
  max(room.bytes - available_bytes(basket.path), 0)
}

// A sync can be slow, so there's none if the room shows without it.
fn missing_once_settled(basket: Basket, room: Amount) -> Int {
  if missing_bytes(basket, room) == 0 { return 0 }
  basket.settle()
  missing_bytes(basket, room)
}

fn available_bytes(path: Path) -> Int {
  match FileInfo.disk_space(path) {
    :ok(space) => space.available
    :failed(reason) => fail io.error(path, reason)
  }
}

// Returns the folders in the basket that lose a piece with `lost`, and so can't be rebuilt in full.
pub fn incomplete_folders(items: [Item], lost: [Item]) -> List<Item> {
  // A piece may have been in another folder before it was restored and thrown away again.
  versions = lost.group_by(piece => piece.record.origin)
  pieces = lost + items.filter(earlier => {
    versions.get(earlier.record.origin) is some(same_path)
      and same_path.any(piece => earlier.came_back_as(piece.record))
  })

  lost_ids = Set.of(lost.map(piece => piece.id))
  kept = Folders(items.filter(other => other.state is :held and not lost_ids.has(other.id)))
  incomplete = kept.above_any(pieces)
  items.filter(other => incomplete.has(other.id))
}
