// A stand-in is made like one record's folder, and another piece may have left that folder when it
// let in fewer people. So it's closed to them before that piece goes in.
part of restore

// Says that the stand-ins down to `folder` are closed far enough for these recorded parents. Pieces
// that left one folder mostly record the same ones, so only the first has to look.
data Narrowed { folder: Identity, parents_at_each_put: List<List<Parent>> }

// Narrows each stand-in on the way to `folder`, which is open as `opened`.
fn Restorer.narrow_stand_ins(edit self, trip: Trip, folder: Location, opened: io.Folder) {
  job = Narrowed {
    folder: inspect.parent_of(opened).identity(),
    parents_at_each_put: trip.homes.puts.map(put => put.parents),
  }

  if @narrowed.has(job) { return }
  for index, found in inspect.parents(folder, opened) {
    depth = trip.route.recorded_depth(index + 1) else continue
    recorded = trip.homes.puts.map(put => put.parent_at(depth))
    if @is_too_open(trip, depth, found, recorded) {
      narrow_folder(folder.ancestor(index + 1), found.identity(), recorded)
    }
  }

  @narrowed.add(job)
}

// Returns true if `found` stands in for the piece's folder of that depth, and was made more open
// than that was `recorded` to be.
fn Restorer.is_too_open(
  edit self,
  trip: Trip,
  depth: Size,
  found: Parent,
  recorded: [Parent],
) -> Bool {
  // Looking for a note can mean reading every entry, so these come first.
  if trip.homes.has_original(found.identity()) or not is_mine(found.owner.user) { return false }
  if mode_for(found, recorded) == found.mode { return false }

  note = @stand_ins.find(trip.piece, depth, found) else return false

  // If it suited this piece when it was made, then its owner has opened it on purpose.
  as_made = if note.mode is some(mode) { Parent { ..found, mode, is_plain: true } } else { found }
  trip.homes.may_have(note.original) and mode_for(as_made, recorded) != as_made.mode
}

fn mode_for(folder: Parent, recorded: [Parent]) -> Mode {
  claim ((result | folder.mode) & 0o6777) == (folder.mode & 0o6777)

  var mode = folder.mode
  for then in recorded { mode = rights.narrowed(Parent { ..folder, mode }, then) }

  mode
}

// The lock keeps two restores from undoing each other's change.
fn narrow_folder(place: Location, stand_in: Identity, recorded: [Parent]) {
  // All that it changes is the mode of that very folder, and it turns on no permission bit.
  claim never uses files except [
    files.read,
    io.Folder.open_to_edit,
    io.Folder.lock,
    file_details.set_metadata,
    io.Folder.sync,
  ]
  claim before file_details.set_metadata<io.Folder>(changed, path, mode, _, _, user, group) {
    path == ""
      and user is none
      and group is none
      and last inspect.parent_of(seen) returned found
      and identical(seen, changed)
      and found.identity() == stand_in
      and mode is some(bits)
      and ((bits | found.mode) & 0o6777) == (found.mode & 0o6777)
  }

  opened = places.open_folder(place)
  _lock = opened.lock()
  found = inspect.parent_of(opened)
  if not found.identity().is_exactly(stand_in) { fail opened.error("", :changed) }
  file_details.set_metadata(opened, mode: mode_for(found, recorded))
  opened.sync()
}
