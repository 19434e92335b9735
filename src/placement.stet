// Whose folders a piece, or a copy of one, may go into.
import file_details
import io
import unix { Process }
import ./item { Account, Item, Parent }
import ./location { Location }
import ./places
import ./route { Route, recorded_at }

// Returns true if the owner of `opened`, which is the folder at `folder`, may be given the piece.
pub fn may_enter(piece: Item, route: Route, folder: Location, opened: io.Folder) -> Bool {
  owner = file_details.metadata_of(opened).user
  if route.to.covers(folder) {
    may_place(piece, route.recorded_parent(piece, folder), Process.user(), owner)
  } else {
    route.is_for_named_item or may_place_as_told(piece, Process.user(), owner)
  }
}

// A patron can write anything in their own records, so staff don't take their word.
fn is_trusted(piece: Item, restorer: Int) -> Bool {
  piece.keeper?.user == 0 or piece.keeper?.user == restorer
}

// A patron's record may only choose a folder of that patron's. And no piece goes into a folder that
// a third person has taken over since it was thrown away.
fn may_place(piece: Item, recorded: Parent?, restorer: Int, folder_owner: Int) -> Bool {
  // Restoring one patron's item for them never adds to anybody else's folder.
  claim if result and piece.keeper?.user != 0 and piece.keeper?.user != restorer {
    folder_owner == piece.keeper?.user
  }

  // Whoever restores it, it goes into no third person's folder but the one that it came from.
  claim if result and folder_owner != piece.keeper?.user and folder_owner != 0 {
    recorded is some(parent) and parent.owner.user == folder_owner
  }

  // It can always go to a folder of theirs.
  claim if folder_owner == piece.keeper?.user { result }

  if folder_owner == piece.keeper?.user { return true }
  is_trusted(piece, restorer) and (folder_owner == 0 or recorded?.owner.user == folder_owner)
}

// The user chose this folder with --to, but it's still the records that choose what goes in it.
fn may_place_as_told(piece: Item, restorer: Int, folder_owner: Int) -> Bool {
  // Staff can take a patron's item for themselves, but can't be made to give it to anybody else.
  claim if result and piece.keeper?.user != 0 and piece.keeper?.user != restorer {
    folder_owner == piece.keeper?.user or folder_owner == restorer
  }

  is_trusted(piece, restorer) or folder_owner == piece.keeper?.user or folder_owner == restorer
}

// A folder that's made for a patron's record is that patron's, whatever the record says. Returns
// none for an item that's no account's.
pub fn owner_for(piece: Item, recorded: Parent, restorer: Int) -> Account? {
  keeper = try piece.keeper
  if is_trusted(piece, restorer) { recorded.owner } else { keeper }
}

// The open folder's owner has been checked, unless the user chose both the item and its place.
pub spec fn was_checked(parent: io.Folder, piece: Item, route: Route) -> Bool {
  any places.open_folder(folder) returned opened {
    identical(opened, parent) and is_checked_as(folder, parent, piece, route)
  }
}

pub spec fn is_checked_as(folder: Location, parent: io.Folder, piece: Item, route: Route) -> Bool {
  route.is_for_named_item or any file_details.metadata_of<io.Folder>(seen) returned found {
    identical(seen, parent)
      and any Process.user returned restorer {
        if route.to.names.is_prefix_of(folder.names) {
          may_place(piece, recorded_at(route, piece, folder.names.size), restorer, found.user)
        } else {
          may_place_as_told(piece, restorer, found.user)
        }
      }
  }
}
