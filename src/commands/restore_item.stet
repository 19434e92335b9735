// `restore-item`, which brings back one item. A rebuild brings back each of its pieces the same
// way.
part of commands

pub fn Run.restore_item(edit self, id: Id, to: Path?) {
  claim before Restorer.restore(_, trip) {
    if to is none { is_checked_throughout(trip.route) }
  }

  found = @basket.find(id) else return @complain("there's no item {id}")
  way = route_for(found.record.origin, to, places.locate, is_for_named_item: true)
  var restorer = Restorer(@basket)
  trip = Trip { piece: found, route: way, homes: Homes.of_named(found) }
  if @restore_piece(edit restorer, trip) is :restored_before {
    _ = restore.confirm_earlier_move(@basket, found, way)
    @complain("item {id} has already been restored")
  }
}

type Outcome = moved | refused | displaced(Displaced) | restored_before | lost

fn Run.restore_piece(edit self, edit restorer: Restorer, trip: Trip) -> Outcome {
  piece = trip.piece
  destination = display.path(trip.destination())
  was_moved = (piece.state is :held and restorer.restore(trip)) catch e {
    if e is Displaced(by) { return :displaced(by) }
    @complain("can't restore item {piece.id} to {destination}: {e}")
    return :refused
  }

  if was_moved {
    @print(piece, "restored to {destination}")
    return :moved
  }

  if @basket.find(piece.id)?.state is some(:restored(_)) {
    @print(piece, "already restored")
    return :restored_before
  }

  @name_as_lost(piece)
  :lost
}
