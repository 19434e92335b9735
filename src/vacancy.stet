// The places that purged folders have left. A folder that the basket makes in one is a stand-in,
// and anything else that's there is somebody's new folder.
import ./folders { Folders }
import ./item { Id, Item }
import ./location { Location }

pub data Vacancy {
  folder: Id,  // the purged folder, whose entry remembers its stand-ins
  place: Location,
  is_reserved: Bool,  // Pieces may only go there if it has a stand-in.
}

// The user has chosen this very piece, so it may go into whatever is there.
pub fn above_named_item(items: [Item], piece: Item) -> List<Vacancy> {
  purged = Folders(items.filter(found => found.state.is_lost()))
  purged.above(piece.record).map(source => Vacancy {
    folder: source.id,
    place: piece.record.origin.ancestor(source.depth),
    is_reserved: false,
  })
}

// Returns the purged folders that `pieces` were in at the time `at`, by their places.
pub fn of_rebuild(
  items: [Item],
  target: Location,
  pieces: [Item],
  at: Moment,
) -> Map<Location, Vacancy> {
  purged = Folders(items.filter(found => found.state.is_lost() and found.record.discarded >= at))
  is_named = pieces.any(piece => piece.record.origin == target and not piece.state.is_lost())
  var vacancies = Map<Location, Vacancy>(), gone = Set<Location>()
  for piece in item.in_time_order(pieces) {
    origin = piece.record.origin
    sources = purged.above(piece.record)

    // If it had gone already, alone or with its folder, it may have come back into another.
    if not gone.add(origin) or sources.is_empty() { continue }
    if origin.parents().any(folder => gone.has(folder)) { continue }
    for source in sources {
      place = origin.ancestor(source.depth)
      is_reserved = target.covers(place) or not is_named
      vacancies[place] = Vacancy { folder: source.id, place, is_reserved }
    }
  }

  vacancies
}

// Returns the folders that still have a piece in the basket. If one is purged, its record is all
// that keeps that piece out of the next folder of its name.
pub fn still_needed(items: [Item]) -> Set<Id> {
  unrestored = Folders(items.filter(found => found.state is not :restored(_)))
  unrestored.above_any(items.filter(found => found.state is :held))
}
