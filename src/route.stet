// Where a restore or a copy sends things: to their origins, or under the path that --to gave.
import ./item { Item, Parent }
import ./location { Location }

// What came from `from` or below it goes to the same place under `to`.
pub data Route {
  from: Location,
  to: Location,
  is_for_named_item: Bool = false,  // The user chose the item too, so no record had a say.
  needs_folder: Bool = false,       // `to` was typed with a final slash.
}

pub fn Route.back_to_origin() -> Route {
  Route { from: Location { names: [] }, to: Location { names: [] } }
}

pub fn Route.destination(self, piece: Item) -> Location { piece.record.origin.moved(@from, @to) }

// Returns false if the piece itself would go where only a folder may.
pub fn Route.suits(self, piece: Item) -> Bool {
  piece.record.traits.is_folder or not @needs_folder or piece.record.origin != @from
}

// For the folder of that depth on the way to a destination, returns the depth of the one that it
// stands for on the way to the origin. Returns none for the root, and above a place that the user
// chose, since no record says anything about those.
pub fn Route.recorded_depth(self, depth: Size) -> Size? {
  if depth < @to.depth() { return none }
  recorded = @from.depth() + (depth - @to.depth())
  if recorded == 0 { none } else { Size(recorded) }
}

// Returns what the piece's record says about the folder that `folder` stands for.
pub fn Route.recorded_parent(self, piece: Item, folder: Location) -> Parent? {
  claim result
    == if @to.names.is_prefix_of(folder.names) {
      recorded_at(self, piece, folder.names.size)
    } else {
      none
    }

  if not @to.covers(folder) { return none }
  piece.record.parent_at(try @recorded_depth(folder.depth()))
}

// The folder that was as far below `from` as this depth is below `to`. It's the claims' own term,
// and mustn't call the code above, or one slip would change both.
pub spec fn recorded_at(route: Route, piece: Item, depth: Int) -> Parent? {
  piece.record.parents.get(route.from.names.size + (depth - route.to.names.size) - 1)
}

// Why neither a restore nor a copy can use a destination.
pub table Unfit | message: LogLine {
  into_basket   | "it would end up inside the basket"
  not_a_folder  | "--to ends in a slash, but this isn't a folder"
  other_disk    | "that isn't on the same file system as the basket"
}

pub Unfit is Shown {
  fn text(self) -> LogLine { @message }
}
