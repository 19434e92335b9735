// Reaching the folder that a piece goes into. One that has gone is made again, and a newcomer that
// has taken its name is refused.
part of restore

// Opens a folder on the way to the piece's destination, and checks that the next name may go in it.
fn Restorer.enter(edit self, trip: Trip, folder: Location) -> io.Folder {
  claim if succeeds {
    (any places.open_folder(asked) returned handle {
      asked == folder and identical(handle, result)
    }) and is_checked_as(folder, result, trip.piece, trip.route)
  }

  claim if succeeds { was_admitted(result, trip.homes) }

  // A missing folder is only made in one that has been checked.
  claim before Basket.make_folder(_, parent, _, _) { was_checked(parent, trip.piece, trip.route) }
  claim before Basket.make_folder(_, parent, _, _) { was_admitted(parent, trip.homes) }

  // A folder that's made for somebody else's record is theirs, unless that's root.
  claim before Basket.make_folder(_, _, _, blueprint) {
    trip.piece.keeper is some(keeper)
      and (blueprint.owner == keeper or keeper.user == 0 or Process.user returned keeper.user)
  }

  // It goes by the rights of the one that it stands for, and has its owner too if the record is
  // root's.
  claim before Basket.make_folder(_, parent, _, blueprint) {
    any places.open_folder(above) returned opened {
      identical(opened, parent)
        and recorded_at(trip.route, trip.piece, above.names.size + 1) is some(original)
        and blueprint.like == original
        and if trip.piece.keeper?.user == 0 { blueprint.owner == original.owner }
    }
  }

  opened = @open_or_remake(trip, folder)

  // It's the open folder that's judged, since its name can go to another at any moment.
  if trip.homes.is_binding and folder.depth() > 0 {
    @check_home(trip, folder, inspect.parent_of(opened))
  }

  if not placement.may_enter(trip.piece, trip.route, folder, opened) {
    fail Refusal.not_their_folder
  }

  opened
}

fn Restorer.open_or_remake(edit self, trip: Trip, folder: Location) -> io.Folder {
  places.open_folder(folder) catch e {
    if e.reason is :missing and @remake(trip, folder) { return places.open_folder(folder) }
    if trip.homes.is_binding { @check_obstacle(trip, folder, e) }
    fail e
  }
}

// Makes a missing folder again, after any that are missing above it. Returns false if it's above a
// place that the user chose.
fn Restorer.remake(edit self, trip: Trip, folder: Location) -> Bool {
  blueprint = trip.blueprint(folder) else return false
  (above, name) = folder.split() else return false
  parent = @enter(trip, above)
  @basket.make_folder(parent, name, blueprint)
  true
}

// It's made like the folder that the piece last left, and stands in for the one that the piece was
// in at the chosen time.
fn Trip.blueprint(self, folder: Location) -> Blueprint? {
  depth = try @route.recorded_depth(folder.depth())
  like = @piece.record.parent_at(depth)
  Blueprint {
    like,
    owner: placement.owner_for(@piece, like, Process.user()) else fail Refusal.not_their_folder,
    original: @homes.puts[0].parent_at(depth).identity(),
    piece: @piece.id,
  }
}

// Fails if what kept `folder` from being opened is a newcomer. A file or a link always is, and a
// closed folder may be.
fn Restorer.check_obstacle(edit self, trip: Trip, folder: Location, failure: io.Error) {
  if failure.reason is not :not_folder | :link | :denied { return }
  (place, found) = inspect.last_on_the_way(folder) else return
  if failure.reason is not :denied { fail @displaced(trip, place) }
  @check_home(trip, place, found)
}

// Fails unless `found`, which is at `place` on the way to the piece's origin, is one of its homes
// or a stand-in for one.
fn Restorer.check_home(edit self, trip: Trip, place: Location, found: Parent) {
  for home in trip.homes.all {
    match home.compare(found.identity()) {
      :same => return
      :unsure => if not @was_purged(home) { return }
      :other => {}
    }
  }

  note = @stand_ins.find(trip.piece, place.depth(), found) else fail @displaced(trip, place)
  if not trip.homes.may_have(note.original) { fail @displaced(trip, place) }
}

fn Restorer.displaced(self, trip: Trip, place: Location) -> Displaced {
  Displaced { place, was_purged: @was_purged(trip.homes.all[place.depth() - 1]) }
}

// It may have been purged since this run began.
fn Restorer.was_purged(self, home: Home) -> Bool {
  home.went_as.any(id => @basket.find(id) is some(folder) and folder.state.is_lost())
}

// If the piece is bound to its homes, that very folder has passed as one, or is the root.
spec fn was_admitted(parent: io.Folder, homes: Homes) -> Bool {
  not homes.is_binding
    or (any places.open_folder(folder) returned opened {
      identical(opened, parent) and folder.names.is_empty()
    })
    or any inspect.parent_of(seen) returned found {
      identical(seen, parent)
        and any Restorer.check_home(_, given, _, judged) returned _ {
          given.homes == homes and judged == found
        }
    }
}
