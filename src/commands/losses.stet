// Telling the user that what they asked for has been purged, or may have been.
part of commands

fn Run.name_as_lost(edit self, piece: Item) {
  @print(piece, "purged")
  @complain_of_loss(piece)
}

fn Run.complain_of_loss(edit self, piece: Item) {
  @complain("item {piece.id} has been purged, so {display.path(piece.record.origin)} is lost")
}

// Names the item if it has been purged, and was at `place` or may have had it inside.
fn Run.name_if_purged(edit self, found: Item, place: Location) {
  may_have_had = found.record.origin == place or found.record.is_folder_above(place)
  if not may_have_had or not @is_lost_by_now(found) { return }
  @print(found, "purged")
  @complain("item {found.id} has been purged, with whatever it had of {place}")
}

// If a purged folder from above `place` went after what's been given from there, it may have had
// the one that the user wants. The items have to be in time order.
fn Run.warn_of_newer(edit self, items: [Item], place: Location, given: Moment) {
  for found in reverse items {
    record = found.record
    if record.discarded < given { return }
    if record.is_folder_above(place) and @is_lost_by_now(found) {
      return @complain(
        "{display.path(record.origin)} was thrown away later, as item {found.id}, and has been purged. It may have had a newer {display.path(place)}"
      )
    }
  }
}

// A purge may have taken it since it was read.
fn Run.is_lost_by_now(self, found: Item) -> Bool {
  if found.state is not :held { return found.state.is_lost() }
  @basket.find(found.id) is some(latest) and latest.state.is_lost()
}
