// Looks for things in the basket's items, by their names and former paths.
import file_details
import file_trees
import io
import system
import unicode
import ./basket { Entry }
import ./branch { Branch, Problem }
import ./folders { Folders }
import ./inspect
import ./item { Item, Record, Session }
import ./location { Location }

pub type Query { folded_text: Text, under: Location, session: Session? }

pub fn Query.new(text: Str, take under: Location, take session: Session?) -> Query {
  Query { folded_text: unicode.fold_full(text), under, session }
}

fn Query.accepts_name(self, name: Str) -> Bool { unicode.fold_full(name).contains(@folded_text) }

fn Query.accepts_path(self, place: Location) -> Bool {
  @under.covers(place) and place.names.last() is some(name) and @accepts_name(name)
}

// Returns false if neither the item nor anything inside it can match.
pub fn Query.reaches(self, found: Item) -> Bool {
  found.record.origin.overlaps(@under) and (@session is none or found.record.session == @session)
}

// An item, or something inside one.
pub data Thing {
  path: List<u8>,  // where it was, in the disk's own bytes
  is_folder: Bool,
  bytes: Int,
  modified: Moment?,  // none if it has left the basket
}

fn Thing.of(piece: Item, modified: Moment?) -> Thing {
  traits = piece.record.traits
  Thing {
    path: piece.record.origin.raw_bytes(),
    is_folder: traits.is_folder,
    bytes: traits.bytes,
    modified,
  }
}

// All that's known of an item that has left the basket is its own name.
pub fn Query.in_history(self, gone: Item) -> Thing? {
  if @accepts_path(gone.record.origin) { Thing.of(gone, none) } else { none }
}

pub data Findings { things: List<Thing>, problems: List<Problem> }

// Returns what matches in a held item, in the order of the paths' bytes.
pub fn Query.in_held(self, entry: Entry, held: Item) -> Findings {
  origin = held.record.origin
  searched = Branch(origin, if origin.covers(@under) { @under } else { origin })
  var things = List<Thing>()
  var around = List<Measuring>()
  problems = searched.walk(entry, met => {
    if met.event is not :found(_) or searched.is_on_the_way(met) { return }
    around.retain(folder => folder.depth < met.depth)
    is_match = if branch.is_item(met) {
      @accepts_path(origin)
    } else {
      @accepts_name(system.decode_file_name(met.name))
    }

    if not is_match and around.is_empty() { return }
    found = file_trees.metadata_of(met) else return
    modified = found.modified.moment()
    if branch.is_item(met) { return things.push(Thing.of(held, modified)) }

    bytes = inspect.own_bytes(found)
    for folder in around { things[folder.position].bytes += bytes }
    if not is_match { return }
    is_folder = found.kind is :folder
    if is_folder {
      around.push(Measuring { depth: met.depth, position: things.size })
    }

    things.push(Thing { path: searched.former_path(met), is_folder, bytes, modified })
  })

  things.sort_by(thing => thing.path[..])
  Findings { things, problems }
}

// A folder that matched, and that the walk is still inside.
data Measuring { depth: Int, position: Size }

// What an item has at some path. `piece` describes it as if it had been thrown away alone.
pub data Part { holder: Item, piece: Item, modified: Moment }

pub fn Part.thing(self) -> Thing { Thing.of(@piece, @modified) }

// Returns the held items that were thrown out of this very folder, at any depth.
pub fn Part.pieces_among(self, items: [Item]) -> List<Item> {
  itself = Folders([@piece])
  items.filter(other => other.state is :held and not itself.above(other.record).is_empty())
}

// Returns none if the item has nothing at `place`, which is at or below its origin.
pub fn part_at(entry: Entry, holder: Item, place: Location) -> Part? {
  record = holder.record
  path = path_in_entry(record.origin, place)
  seen = file_details.metadata_in(entry.folder, path) catch io.Error {
    reason: :link | :not_folder,
    ..,
  } {
    none
  }

  modified = (try seen).modified.moment()
  if place == record.origin { return Part { holder, piece: holder, modified } }

  var parents = record.parents
  for depth in record.origin.depth()..place.depth() {
    parents.push(
      inspect.parent_at(entry.folder, path_in_entry(record.origin, place.ancestor(depth)))
    )
  }

  traits = inspect.traits(entry.folder, path)
  piece = Item { ..holder, record: Record { ..record, origin: place, parents, traits } }
  Part { holder, piece, modified }
}

fn path_in_entry(origin: Location, place: Location) -> Text {
  if place == origin { basket.item_name } else { "{basket.item_name}/{place.relative_to(origin)}" }
}
