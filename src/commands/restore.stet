// `restore`, which rebuilds a folder from its pieces.
part of commands

// Rebuilds what was at `path` at the chosen time. If it's cut off, running it again finishes it.
pub fn Run.restore(edit self, path: Path, chosen: Moment?, to: Path?) {
  // Nothing is restored but the pieces of the plan for the time that was asked for.
  claim before Restorer.restore(_, trip) {
    last Subject.plan(_, planned_at) returned planned
      and planned.pieces.has(trip.piece)
      and if chosen is some(asked) { planned_at == asked }
  }

  claim before Restorer.restore(_, trip) {
    not trip.route.is_for_named_item and if to is none { is_checked_throughout(trip.route) }
  }

  // Without --to, only the piece whose own path was asked for may go into any folder.
  claim before Restorer.restore(_, trip) {
    last Subject.plan(subject, _) returned _
      and trip.homes.is_binding == (to is none and trip.piece.record.origin != subject.target)
  }

  contents = @contents()

  // Going on without a folder would make a new one in its place, and then it couldn't come back.
  if contents.damaged.any(damage => damage.may_pass) {
    return @complain("nothing was restored, since a piece may have been missed. Try again")
  }

  subject = @subject(contents.items, places.locate_following_slash(path))
  target = display.path(subject.target)
  at = chosen
    else subject.latest_time()
    else return @complain("nothing from {target} is in the basket")
  when = display.exact_moment(@local, at)
  plan = subject.plan(at)
  if plan.wrappers.last_where(wrapper => wrapper.state is :held) is some(holder) {
    folder = display.path(holder.record.origin)
    return @complain(
      "{target} was thrown away inside {folder}, which comes back whole. Restore that, or use copy to get just this"
    )
  }

  Console.print("{target} as of {when}")
  taken = route_for(subject.target, to, places.locate_following_slash)
  past = Past(contents.items)
  @restore_pieces(plan.pieces, taken, piece => {
    past.homes(piece, at, is_binding: to is none and piece.record.origin != subject.target)
  })

  outsiders = renames.outsiders(contents.items, subject.target, at)
  @name_left_behind(outsiders, plan.pieces, subject.target, taken)
  for piece in plan.came_later { @print(piece, "not there yet") }
  if plan.gone_before + plan.came_later.size > 0 {
    Console.print(
      "left out: {plan.gone_before} thrown away before then, {plan.came_later.size} not there yet"
    )
  }

  for lost in plan.wrappers {
    @complain(
      "{display.path(lost.record.origin)} has been purged, with whatever it had of {target}"
    )
  }

  last_put = plan.pieces.map(piece => piece.record.discarded).max()
    else return @complain("nothing that was in {target} at that time is in the basket")
  if chosen is none { @warn_of_newer(subject.pieces, subject.target, last_put) }
}

fn Run.subject(self, items: [Item], target: Location) -> Subject {
  pieces = items.filter(found => found.record.origin.overlaps(target))
  var holders = Set<Id>()
  for piece in pieces {
    if piece.state is not :held or target.covers(piece.record.origin) { continue }
    if @basket.entry(piece.id).has_inside(target.relative_to(piece.record.origin)) {
      holders.add(piece.id)
    }
  }

  Subject { target, pieces, holders }
}

// If a folder is refused, its pieces don't belong in whatever has its name now.
fn Run.restore_pieces(edit self, pieces: [Item], way: Route, homes_of: fn(Item) -> Homes) {
  var refused = Set<Location>(), displaced = Set<Location>(), restored_before = List<Item>()
  var restorer = Restorer(@basket)
  for piece in pieces {
    origin = piece.record.origin
    if piece.state is :held and origin.parents().any(folder => refused.has(folder)) {
      @print(piece, "left with its folder")
      continue
    }

    match @restore_piece(edit restorer, Trip { piece, route: way, homes: homes_of(piece) }) {
      :refused => refused.add(origin)
      :displaced(Displaced { place, was_purged }) => {
        refused.add(origin)
        @print(piece, "left with its folder")
        if not displaced.add(place) { continue }
        fate = if was_purged { "has been purged" } else { "has gone" }
        @complain(
          "{display.path(place)} {fate}, and something else has its name. Choose another with --to"
        )
      }
      :restored_before => restored_before.push(piece)
      :moved | :lost => {}
    }
  }

  // These come last, since one that was thrown away again has only now come back.
  for piece in restored_before { @confirm_in_place(piece, way) }
}

// Its origin will do too, since --to is how to get the rest of a rebuild that was partly refused.
fn Run.confirm_in_place(edit self, piece: Item, way: Route) {
  destination = display.path(way.destination(piece))
  if not way.suits(piece) {
    return @complain("can't restore item {piece.id} to {destination}: {Unfit.not_a_folder}")
  }

  routes = [way, Route.back_to_origin()]
  is_there = routes.any(tried => restore.confirm_earlier_move(@basket, piece, tried)) catch e {
    return @complain("can't tell if item {piece.id} is at {destination}: {e}")
  }

  if not is_there {
    @complain("item {piece.id} was restored before, and isn't at {destination}")
  }
}

// Pieces don't follow a folder that's renamed, so the user has to be told of them.
fn Run.name_left_behind(
  edit self,
  outsiders: [Item],
  pieces: [Item],
  target: Location,
  way: Route,
) {
  var folders = renames.recorded_folders(pieces, target)
  folders.extend(@folders_inside(pieces, way, renames.dated_inodes(outsiders)))
  for found in renames.thrown_out_of(outsiders, folders) {
    if found.state.is_lost() {
      @name_as_lost(found)
    } else {
      @print(found, "left out: its folder was renamed")
      @complain("item {found.id} went before its folder was renamed. Use restore-item with --to")
    }
  }
}

// No record says which folders were moved into a piece, so this looks in those that have come back.
fn Run.folders_inside(edit self, pieces: [Item], way: Route, inodes: Set<Int>) -> List<Identity> {
  var folders = List<Identity>(), searched = Set<Location>()
  if inodes.is_empty() { return folders }
  for piece in pieces {
    origin = piece.record.origin
    if not piece.record.traits.is_folder or searched.has(origin) { continue }
    if origin.parents().any(folder => searched.has(folder)) { continue }
    {
      (parent, name) = restore.find_at_destination(piece, way) else continue
      searched.add(origin)
      folders.append(inspect.folders_below(parent, name, inodes))
    } catch e {
      @complain("can't look for renamed folders in item {piece.id}: {e}")
    }
  }

  folders
}
