// Putting one item back.
part restore/narrowing, restore/remaking

import file_details
import io
import unix { Process }
import ./basket { Basket, Blueprint, Entry, is_mine }
import ./homes { Home, Homes }
import ./identity { Identity }
import ./inspect
import ./item { Item, Mode, Parent }
import ./location { Location, Name }
import ./placement { is_checked_as, was_checked }
import ./places
import ./rights
import ./route { Route, Unfit, recorded_at }
import ./stand_ins { StandIns }

// One piece's way back: where it goes, and which folders it may go into.
pub data Trip { piece: read Item, route: read Route, homes: Homes }

pub fn Trip.destination(self) -> Location { @route.destination(@piece) }

// Restores pieces one after another, and remembers what it has found out about their folders.
pub type Restorer { basket: read Basket, stand_ins: StandIns, narrowed: Set<Narrowed> }

pub fn Restorer.new(basket: Basket) -> Restorer {
  Restorer { basket, stand_ins: StandIns(basket), narrowed: Set() }
}

pub table Refusal  | message: LogLine {
  taken            | "something has that name now. Choose another with --to"
  not_their_folder | "that folder belongs to someone else. If that's right, use restore-item with --to"
}

pub Refusal is Shown {
  fn text(self) -> LogLine { @message }
}

// Something else has the name of a folder that the piece was in.
pub data Displaced { place: Location, was_purged: Bool }

// Returns false if another run has claimed the item first. If it's refused, it stays in the basket.
pub fn Restorer.restore(edit self, trip: Trip) -> Bool {
  // The piece's own entry is emptied into its destination, once that folder has been checked.
  claim before Entry.release(entry, parent, name) {
    entry.id == trip.piece.id and any places.open_folder(folder) returned opened {
      identical(opened, parent)
        and folder.names + [name]
          == trip.route.to.names + trip.piece.record.origin.names[trip.route.from.names.size..]
    }
  }

  claim before Entry.release(_, parent, _) { was_checked(parent, trip.piece, trip.route) }
  claim before Entry.release(_, parent, _) { was_admitted(parent, trip.homes) }

  destination = trip.destination()
  if @basket.location.covers(destination) { fail Unfit.into_basket }
  (folder, name) = destination.split() else fail Refusal.taken
  entry = @basket.entry(trip.piece.id)
  parent = @enter(trip, folder) catch io.Error(e) {
    if e.reason is :missing and not entry.has_item() { return false }
    fail e
  }

  if not trip.route.suits(trip.piece) {
    if parent.exists(name) { fail Refusal.taken }
    fail Unfit.not_a_folder
  }

  if trip.route.to.covers(folder) { @narrow_stand_ins(trip, folder, parent) }
  entry.release(parent, name) catch io.Error(e) {
    if e.reason is :exists { fail Refusal.taken }
    if e.reason is :cross_device { fail Unfit.other_disk }
    fail e
  }
}

// Returns true if a piece that was restored before is at its destination. The run that moved it may
// have been cut off before it made that durable, so this does.
pub fn confirm_earlier_move(basket: Basket, piece: Item, route: Route) -> Bool {
  (parent, _) = find_at_destination(piece, route) else return false
  parent.sync()
  _ = basket.with_entry(piece.id, entry => entry.folder.sync())
  true
}

// Returns the open folder that the piece is in and its name there, if it has reached its
// destination.
pub fn find_at_destination(piece: Item, route: Route) -> (io.Folder, Name)? {
  (folder, name) = try route.destination(piece).split()
  parent = places.open_folder(folder) catch io.Error {
    reason: :missing | :not_folder | :link,
    ..,
  } {
    return none
  }

  found = try inspect.identity(parent, name)
  if piece.record.traits.identity().may_be(found) { (parent, name) } else { none }
}
