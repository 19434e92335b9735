// Looks for things in the basket's items, by their names and former paths.
import file_details
import system
import unicode
import ./basket { Entry }
import ./item { Item, Session }
import ./location { Location }

pub type Query { folded_text: Text, under: Location, session: Session? }

pub fn Query.new(text: Str, take under: Location, take session: Session?) -> Query {
  Query { folded_text: unicode.fold_full(text), under, session }
}

fn Query.accepts_name(self, name: Str) -> Bool { unicode.fold_full(name).contains(@folded_text) }

fn Query.accepts_path(self, place: Location) -> Bool {
  @under.covers(place) and place.names.last() is some(name) and @accepts_name(name)
}

// Returns false if neither the item nor anything inside it can match.
pub fn Query.reaches(self, found: Item) -> Bool {
  found.record.origin.overlaps(@under) and (@session is none or found.record.session == @session)
}

// An item, or something inside one.
pub data Thing {
  path: List<u8>,  // where it was, in the disk's own bytes
  is_folder: Bool,
  bytes: Int,
  modified: Moment?,  // none if it has left the basket
}

fn raw_path(place: Location) -> List<u8> { system.raw_name_bytes("{place}") }

fn Thing.of(piece: Item, modified: Moment?) -> Thing {
  traits = piece.record.traits
  Thing {
    path: raw_path(piece.record.origin),
    is_folder: traits.is_folder,
    bytes: traits.bytes,
    modified,
  }
}

// All that's known of an item that has left the basket is its own name.
pub fn Query.in_history(self, gone: Item) -> Thing? {
  if @accepts_path(gone.record.origin) { Thing.of(gone, none) } else { none }
}

pub fn Query.in_held(self, entry: Entry, held: Item) -> List<Thing> {
  if not @accepts_path(held.record.origin) { return [] }
  found = file_details.metadata_in(entry.folder, basket.item_name) else return []
  [Thing.of(held, found.modified.moment())]
}
