// Putting one item back.
import file_details
import io
import unix { Process }
import ./basket { Basket }
import ./item { Item }
import ./location { Location }
import ./places

// What came from `from` or below it goes to the same place under `to`.
pub data Route { from: Location, to: Location }

pub fn Route.back_to_origin() -> Route {
  Route { from: Location { names: [] }, to: Location { names: [] } }
}

pub fn Route.destination(self, piece: Item) -> Location { piece.record.origin.moved(@from, @to) }

pub table Refusal | message: LogLine {
  taken           | "something has that name now. Choose another with --to"
  into_basket     | "it would end up inside the basket"
  other_disk      | "that isn't on the same file system as the basket"
  not_their_folder
    | "whoever threw it away doesn't own that folder. If you trust it, use restore-item with --to"
}

pub Refusal is Shown {
  fn text(self) -> LogLine { @message }
}

// Returns false if another run has claimed the item first. If it's refused, it stays in the basket.
pub fn restore(basket: Basket, piece: Item, route: Route) -> Bool {
  destination = route.destination(piece)
  if basket.location.covers(destination) { fail Refusal.into_basket }
  (folder, name) = destination.split() else fail Refusal.taken
  basket.entry(piece.id)
      .release(open_parent(piece, folder, destination == route.to), name) catch e {
    if e is io.Error(failure) {
      if failure.reason is :exists { fail Refusal.taken }
      if failure.reason is :cross_device { fail Refusal.other_disk }
    }

    fail e
  }
}

fn open_parent(piece: Item, folder: Location, is_chosen: Bool) -> io.Folder {
  parent = places.open_folder(folder)
  owner = file_details.metadata_of(parent).user
  if not is_chosen and not may_place(piece, Process.user(), owner) { fail Refusal.not_their_folder }
  parent
}

// A patron can write any origin in their own record. So when staff restore it for them, the record
// may only choose a folder that's the patron's.
fn may_place(piece: Item, restorer: Int, folder_owner: Int) -> Bool {
  is_trusted(piece, restorer) or folder_owner == piece.keeper.user
}

fn is_trusted(piece: Item, restorer: Int) -> Bool {
  piece.keeper.user == 0 or piece.keeper.user == restorer
}
