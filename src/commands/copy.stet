// `copy`, which copies one thing out of an item.
part of commands

pub fn Run.copy_out(edit self, path: Path, from: Id?, session: Session?, to: Path?) {
  // It moves and deletes nothing of an item's. All that it changes is by way of its stage.
  claim never uses files except [
    files.read,
    io.Folder.open_to_edit,
    stage.Stage.new,
    stage.Stage.add_file,
    stage.Stage.add_link,
    stage.Stage.begin_folder,
    stage.Stage.finish_folder,
    stage.Stage.sync,
    stage.Stage.publish,
    stage.Stage.remove,
  ]

  // Whose folder it is only goes unchecked if the user chose both the item and its place.
  claim before copying.copy_out(_, _, _, way) {
    (if to is none { is_checked_throughout(way) }) and if from is none { not way.is_for_named_item }
  }

  contents = @contents()
  if from is none and contents.may_lack_item() {
    return @complain("no copy was made, since an item may have been missed. Try again")
  }

  place = places.locate_following_slash(path)
  narrowed = contents.items.filter(found => {
    found.record.origin.covers(place)
      and (from is none or found.id == from)
      and (session is none or found.record.session == session)
  })

  part = @only_part(narrowed, place) else return
  way = route_for(place, to, places.locate_following_slash, is_for_named_item: from is not none)
  @copy_part(part, way, contents.items)
  if from is none {
    @warn_of_newer(narrowed, place, part.holder.record.discarded)
  }
}

// Returns what's at `place` if exactly one of these items has it, and otherwise says why not.
fn Run.only_part(edit self, items: [Item], place: Location) -> Part? {
  var parts = List<Part>(), unreadable = 0
  for holder in items {
    if holder.state is not :held { continue }
    looked = @basket.while_held(holder.id, entry => search.part_at(entry, holder, place)) catch e {
      @complain("can't tell if item {holder.id} has {place}: {e}")
      unreadable += 1
      continue
    }

    if looked is some(some(part)) { parts.push(part) }
  }

  if parts.size == 1 and unreadable == 0 { return parts[0] }
  for part in parts { @print_found(part.holder, part.thing()) }
  if parts.size + unreadable > 1 {
    @complain("more than one item may have {place}. Choose one with --from")
  } else if unreadable == 0 {
    @complain("nothing in the basket has {place}")
    for found in items { @name_if_purged(found, place) }
  }

  none
}

fn Run.copy_part(edit self, part: Part, way: Route, items: [Item]) {
  holder = part.holder
  destination = display.path(way.destination(part.piece))
  outcome = copying.copy_out(@basket, holder, part.piece, way) catch e {
    return @complain("can't make a copy at {destination}: {e}")
  }

  match outcome {
    :copied => {
      Console.print(display.found_row(@local, holder, "copied to {destination}", part.thing()))
      for piece in part.pieces_among(items) { @print(piece, "thrown away separately") }
    }
    :obstructed(problems) => for problem in problems { @name_problem("copy", holder, problem) }
    :item_left => {
      @complain("nothing was copied, since item {holder.id} has left the basket")
      @name_if_purged(holder, part.piece.record.origin)
    }
  }
}
