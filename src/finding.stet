// The commands that look inside items.
part of commands

fn Run.print_found(self, holder: Item, thing: Thing) {
  Console.print(display.found_row(@local, holder, display.status(@local, holder), thing))
}

fn Run.name_problem(edit self, verb: Str, holder: Item, problem: Problem) {
  @complain("can't {verb} {display.raw_path(problem.path)} in item {holder.id}: {problem.reason}")
}

pub fn Run.find(edit self, text: Str, under: Path, session: Session?, with_history: Bool) {
  claim never uses files except [files.read, io.Folder.open_to_edit]

  query = Query(text, places.locate_following_slash(under), session)
  var matches = 0
  for found in @contents().items {
    if not query.reaches(found) { continue }
    matches += @find_in(found, query, with_history) catch e {
      @complain("can't read item {found.id}: {e}")
      0
    }
  }

  if matches == 0 { @complain("nothing in the basket matches") }
}

// Prints one item's rows, and returns how many there were.
fn Run.find_in(edit self, found: Item, query: Query, with_history: Bool) -> Size {
  if found.state is :held
      and @basket.while_held(found.id, entry => query.in_held(entry, found)) is some(findings) {
    for thing in findings.things { @print_found(found, thing) }
    for problem in findings.problems { @name_problem("read", found, problem) }
    return findings.things.size
  }

  if not with_history { return 0 }
  thing = query.in_history(found) else return 0
  gone = if found.state is :held { @basket.find(found.id) else return 0 } else { found }
  @print_found(gone, thing)
  1
}

pub fn Run.copy_out(edit self, path: Path, from: Id?, session: Session?, to: Path?) {
  // It moves and deletes nothing of an item's. All that it changes is by way of its stage.
  claim never uses files except [
    files.read,
    io.Folder.open_to_edit,
    stage.Stage.new,
    stage.Stage.add_file,
    stage.Stage.add_link,
    stage.Stage.begin_folder,
    stage.Stage.finish_folder,
    stage.Stage.sync,
    stage.Stage.publish,
    stage.Stage.remove,
  ]

  // Whose folder it is only goes unchecked if the user chose both the item and its place.
  claim before copying.copy_out(_, _, _, way) {
    (if to is none { is_checked_throughout(way) }) and if from is none { not way.is_for_named_item }
  }

  contents = @contents()
  if from is none and contents.damaged.any(damage => damage.may_pass) {
    return @complain("no copy was made, since an item may have been missed. Try again")
  }

  place = places.locate_following_slash(path)
  narrowed = contents.items.filter(found => {
    found.record.origin.covers(place)
      and (from is none or found.id == from)
      and (session is none or found.record.session == session)
  })

  part = @only_part(narrowed, place) else return
  way = route_for(place, to, places.locate_following_slash, is_for_named_item: from is not none)
  @copy_part(part, way, contents.items)
  if from is none {
    @warn_of_newer(narrowed, place, part.holder.record.discarded)
  }
}

// Returns what's at `place` if exactly one of these items has it, and otherwise says why not.
fn Run.only_part(edit self, items: [Item], place: Location) -> Part? {
  var parts = List<Part>(), unreadable = 0
  for holder in items {
    if holder.state is not :held { continue }
    looked = @basket.while_held(holder.id, entry => search.part_at(entry, holder, place)) catch e {
      @complain("can't tell if item {holder.id} has {place}: {e}")
      unreadable += 1
      continue
    }

    if looked is some(some(part)) { parts.push(part) }
  }

  if parts.size == 1 and unreadable == 0 { return parts[0] }
  for part in parts { @print_found(part.holder, part.thing()) }
  if parts.size + unreadable > 1 {
    @complain("more than one item may have {place}. Choose one with --from")
  } else if unreadable == 0 {
    @complain("nothing in the basket has {place}")
    for found in items { @name_if_purged(found, place) }
  }

  none
}

fn Run.copy_part(edit self, part: Part, way: Route, items: [Item]) {
  holder = part.holder
  destination = display.path(way.destination(part.piece))
  outcome = copying.copy_out(@basket, holder, part.piece, way) catch e {
    return @complain("can't make a copy at {destination}: {e}")
  }

  match outcome {
    :copied => {
      Console.print(display.found_row(@local, holder, "copied to {destination}", part.thing()))
      for piece in part.pieces_among(items) { @print(piece, "thrown away separately") }
    }
    :obstructed(problems) => for problem in problems { @name_problem("copy", holder, problem) }
    :item_left => {
      @complain("nothing was copied, since item {holder.id} has left the basket")
      @name_if_purged(holder, part.piece.record.origin)
    }
  }
}

// A purged folder can't be looked into, so it may have had anything below its origin.
fn Run.name_if_purged(edit self, found: Item, place: Location) {
  if not found.record.traits.is_folder and found.record.origin != place { return }
  if not @is_lost_by_now(found) { return }
  @print(found, "purged")
  @complain("item {found.id} has been purged, with whatever it had of {place}")
}
