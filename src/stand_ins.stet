// A stand-in is a folder that a restore made in place of one that had gone. It's noted in the entry
// of the piece that it was made for, before it appears. So once a folder has been seen, the answer
// to whether it's a stand-in is final.
import file_details
import io
import ./basket { Basket, StandIn, is_mine }
import ./folders { Folders }
import ./homes { Homes }
import ./inspect
import ./identity { Identity }
import ./item { Id, Item, Mode, Parent }
import ./location { Location }
import ./places
import ./rights
import ./route { Route }

// What one run has found out. Most need no more than the entries of their own pieces.
pub type StandIns {
  known: Map<Identity, StandIn?>,
  others: Others?,
  // A folder that's ready for any piece whose puts recorded these parents.
  ready: Set<(Identity, List<List<Parent>>)>,
}

pub fn StandIns.new() -> StandIns { StandIns { known: Map(), others: none, ready: Set() } }

// `folder` is what's there now, where the piece's record has its parent of that depth.
pub fn StandIns.find(
  edit self,
  basket: Basket,
  piece: Item,
  depth: Size,
  folder: Parent,
) -> StandIn? {
  if @known.get(folder.identity()) is some(answer) { return answer }
  found = noted_in(basket, [piece.id], folder) else {
    if @others is none { @others = Others.read(basket) }
    others = @others else panic("they've just been read")
    noted_in(basket, others.near(piece, depth), folder)
  }

  @known[folder.identity()] = found
  found
}

// A stand-in is made like one record's folder, and another piece may have left that folder when it
// let in fewer people. So each one that's on the way to the piece's destination is closed to them
// before the piece goes in. `opened` is the folder at `folder`.
pub fn StandIns.narrow(
  edit self,
  basket: Basket,
  piece: Item,
  route: Route,
  homes: Homes,
  folder: Location,
  opened: io.Folder,
) {
  key = (inspect.parent_of(opened).identity(), homes.puts.map(put => put.parents))
  if @ready.has(key) { return }
  for index, found in inspect.parents(folder, opened) {
    depth = route.recorded_depth(index + 1) else continue
    recorded = homes.puts.map(put => put.parent_at(depth))

    // Looking for a note can mean reading every entry, so these come first.
    is_original = homes.has_original(found.identity())
    if is_original or not is_mine(found.owner.user) or mode_for(found, recorded) == found.mode {
      continue
    }

    note = @find(basket, piece, depth, found) else continue

    // If it suited this piece when it was made, then its owner has opened it on purpose.
    as_made = if note.mode is some(mode) { Parent { ..found, mode, is_plain: true } } else { found }
    if homes.may_have(note.original) and mode_for(as_made, recorded) != as_made.mode {
      narrow_folder(folder.ancestor(index + 1), note.made, recorded)
    }
  }

  @ready.add(key)
}

fn mode_for(folder: Parent, recorded: [Parent]) -> Mode {
  claim ((result | folder.mode) & 0o6777) == (folder.mode & 0o6777)

  var mode = folder.mode
  for then in recorded { mode = rights.narrowed(Parent { ..folder, mode }, then) }

  mode
}

// The lock keeps two restores from undoing each other's change.
fn narrow_folder(place: Location, stand_in: Identity, recorded: [Parent]) {
  // All that it changes is the mode of that very folder, and it turns on no permission bit.
  claim never uses files except [
    files.read,
    io.Folder.open_to_edit,
    io.Folder.lock,
    file_details.set_metadata,
    io.Folder.sync,
  ]
  claim before file_details.set_metadata<io.Folder>(changed, path, mode, _, _, user, group) {
    path == ""
      and user is none
      and group is none
      and last inspect.parent_of(seen) returned found
      and identical(seen, changed)
      and found.identity() == stand_in
      and mode is some(bits)
      and ((bits | found.mode) & 0o6777) == (found.mode & 0o6777)
  }

  opened = places.open_folder(place)
  _lock = opened.lock()
  found = inspect.parent_of(opened)
  if not found.identity().is_exactly(stand_in) { fail opened.error("", :changed) }
  file_details.set_metadata(opened, mode: mode_for(found, recorded))
  opened.sync()
}

fn noted_in(basket: Basket, ids: [Id], folder: Parent) -> StandIn? {
  for id in ids {
    notes = basket.with_entry(id, entry => entry.stand_ins_of(folder.owner.user)) else continue
    if notes.first_where(note => note.made.is_exactly(folder.identity())) is some(note) {
      return note
    }
  }

  none
}

type Others {
  by_origin: List<Item>,
  purged: Folders,
  unplaced: List<Id>,  // entries with no origin to go by, as a power failure can leave them
}

fn Others.read(basket: Basket) -> Others {
  items = basket.contents().items
  placed = Set.of(items.map(found => found.id))
  Others {
    by_origin: items.sorted_by(found => found.record.origin.names[..]),
    purged: Folders(items.filter(found => found.state.is_lost())),
    unplaced: basket.ids().filter(id => not placed.has(id)),
  }
}

// Returns the entries that may have a note about the piece's folder of that depth. Earlier versions
// put theirs in the entry of the purged folder itself.
fn Others.near(self, piece: Item, depth: Size) -> List<Id> {
  place = piece.record.origin.ancestor(depth)
  rest = @by_origin[@by_origin.partition_point(found => found.record.origin.names < place.names)..]
  below = rest[..rest.partition_point(found => place.covers(found.record.origin))]
  below.map(found => found.id) + @purged.above(piece.record).map(source => source.id) + @unplaced
}
