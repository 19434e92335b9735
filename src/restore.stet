// Putting one item back.
import io
import unix { Process }
import ./basket { Basket, Entry }
import ./homes { Home, Homes }
import ./inspect
import ./item { Account, Item, Parent }
import ./location { Location, Name }
import ./placement { is_checked_as, was_checked }
import ./places
import ./route { Route, Unfit, recorded_at }
import ./stand_ins { StandIns }

pub table Refusal  | message: LogLine {
  taken            | "something has that name now. Choose another with --to"
  not_their_folder | "that folder belongs to someone else. If that's right, use restore-item with --to"
}

pub Refusal is Shown {
  fn text(self) -> LogLine { @message }
}

// Something else has the name of a folder that the piece was in.
pub data Displaced { place: Location, was_purged: Bool }

// Returns false if another run has claimed the item first. If it's refused, it stays in the basket.
pub fn restore(
  basket: Basket,
  piece: Item,
  route: Route,
  homes: Homes,
  edit stand_ins: StandIns,
) -> Bool {
  // The piece's own entry is emptied into its destination, once that folder has been checked.
  claim before Entry.release(entry, parent, name) {
    entry.id == piece.id and any places.open_folder(folder) returned opened {
      identical(opened, parent)
        and folder.names + [name]
          == route.to.names + piece.record.origin.names[route.from.names.size..]
    }
  }

  claim before Entry.release(_, parent, _) { was_checked(parent, piece, route) }
  claim before Entry.release(_, parent, _) { was_admitted(parent, homes) }

  destination = route.destination(piece)
  if basket.location.covers(destination) { fail Unfit.into_basket }
  (folder, name) = destination.split() else fail Refusal.taken
  entry = basket.entry(piece.id)
  parent = prepare(basket, piece, route, homes, edit stand_ins, folder) catch io.Error(e) {
    if e.reason is :missing and not entry.has_item() { return false }
    fail e
  }

  if not route.suits(piece) {
    if parent.exists(name) { fail Refusal.taken }
    fail Unfit.not_a_folder
  }

  if route.to.covers(folder) {
    stand_ins.narrow(basket, piece, route, homes, folder, parent)
  }

  entry.release(parent, name) catch io.Error(e) {
    if e.reason is :exists { fail Refusal.taken }
    if e.reason is :cross_device { fail Unfit.other_disk }
    fail e
  }
}

// Fails unless `found`, which is at `place` on the way to the piece's origin, is one of its homes
// or a stand-in for one.
fn check_home(
  basket: Basket,
  piece: Item,
  homes: Homes,
  edit stand_ins: StandIns,
  place: Location,
  found: Parent,
) {
  for home in homes.all {
    match home.compare(found.identity()) {
      :same => return
      :unsure => if not was_purged(basket, home) { return }
      :other => {}
    }
  }

  note =
    stand_ins.find(basket, piece, place.depth(), found) else fail displaced(basket, homes, place)
  if not homes.may_have(note.original) { fail displaced(basket, homes, place) }
}

fn displaced(basket: Basket, homes: Homes, place: Location) -> Displaced {
  Displaced { place, was_purged: was_purged(basket, homes.all[place.depth() - 1]) }
}

// It may have been purged since this run began.
fn was_purged(basket: Basket, home: Home) -> Bool {
  home.went_as.any(id => basket.find(id) is some(folder) and folder.state.is_lost())
}

// If the piece is bound to its homes, that very folder has passed as one, or is the root.
spec fn was_admitted(parent: io.Folder, homes: Homes) -> Bool {
  not homes.is_binding
    or (any places.open_folder(folder) returned opened {
      identical(opened, parent) and folder.names.is_empty()
    })
    or any inspect.parent_of(seen) returned found {
      identical(seen, parent) and any check_home(_, _, given, _, _, judged) returned _ {
        given == homes and judged == found
      }
    }
}

// Returns true if a piece that was restored before is at its destination. The run that moved it may
// have been cut off before it made that durable, so this does.
pub fn confirm_earlier_move(basket: Basket, piece: Item, route: Route) -> Bool {
  (parent, _) = find_at_destination(piece, route) else return false
  parent.sync()
  _ = basket.with_entry(piece.id, entry => entry.folder.sync())
  true
}

// Returns the open folder that the piece is in and its name there, if it has reached its
// destination.
pub fn find_at_destination(piece: Item, route: Route) -> (io.Folder, Name)? {
  (folder, name) = try route.destination(piece).split()
  parent = places.open_folder(folder) catch io.Error {
    reason: :missing | :not_folder | :link,
    ..,
  } {
    return none
  }

  found = try inspect.identity(parent, name)
  if piece.record.traits.identity().may_be(found) { (parent, name) } else { none }
}

// Opens a folder on the way to the piece's destination, to put the next name in it. One that has
// gone is made again first.
fn prepare(
  basket: Basket,
  piece: Item,
  route: Route,
  homes: Homes,
  edit stand_ins: StandIns,
  folder: Location,
) -> io.Folder {
  claim if succeeds {
    (any places.open_folder(asked) returned handle {
      asked == folder and identical(handle, result)
    }) and is_checked_as(folder, result, piece, route)
  }

  claim if succeeds { was_admitted(result, homes) }

  // A missing folder is only made in one that has been checked.
  claim before Basket.make_folder(_, parent, _, _, _, _, _) { was_checked(parent, piece, route) }
  claim before Basket.make_folder(_, parent, _, _, _, _, _) { was_admitted(parent, homes) }

  // A folder that's made for somebody else's record is theirs, unless that's root.
  claim before Basket.make_folder(_, _, _, _, owner, _, _) {
    piece.keeper is some(keeper)
      and (owner == keeper or keeper.user == 0 or Process.user returned keeper.user)
  }

  // It goes by the rights of the one that it stands for, and has its owner too if the record is
  // root's.
  claim before Basket.make_folder(_, parent, _, like, owner, _, _) {
    any places.open_folder(above) returned opened {
      identical(opened, parent)
        and recorded_at(route, piece, above.names.size + 1) is some(original)
        and like == original
        and if piece.keeper?.user == 0 { owner == original.owner }
    }
  }

  recorded = route.recorded_parent(piece, folder)
  opened = places.open_folder(folder) catch e {
    // A file, a link or a closed folder may be somebody's new one too.
    if homes.is_binding
        and e.reason is :not_folder | :link | :denied
        and inspect.last_on_the_way(folder) is some((place, found)) {
      if e.reason is not :denied { fail displaced(basket, homes, place) }
      check_home(basket, piece, homes, edit stand_ins, place, found)
    }

    if e.reason is not :missing { fail e }
    like = recorded else fail e
    owner = placement.owner_for(piece, like, Process.user()) else fail Refusal.not_their_folder
    (above, name) = folder.split() else fail e
    original = homes.puts[0].parent_at(route.recorded_depth(folder.depth()) else fail e)
    parent = prepare(basket, piece, route, homes, edit stand_ins, above)
    basket.make_folder(parent, name, like, owner, piece.id, original.identity())
    places.open_folder(folder)
  }

  // It's the open folder that's judged, since its name can go to another at any moment.
  if homes.is_binding and folder.depth() > 0 {
    check_home(basket, piece, homes, edit stand_ins, folder, inspect.parent_of(opened))
  }

  if not placement.may_enter(piece, route, folder, opened) { fail Refusal.not_their_folder }
  opened
}
