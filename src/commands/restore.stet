// `restore`, which rebuilds a folder from its pieces.
part of commands

// Rebuilds what was at `path` at the chosen time. If it's cut off, running it again finishes it.
pub fn Run.restore(edit self, path: Path, chosen: Moment?, to: Path?) {
  // Nothing is restored but the pieces of the plan for the time that was asked for.
  claim before Restorer.restore(_, trip) {
    last Subject.plan(_, planned_at) returned planned
      and planned.pieces.has(trip.piece)
      and if chosen is some(asked) { planned_at == asked }
  }

  claim before Restorer.restore(_, trip) {
    not trip.route.is_for_named_item and if to is none { is_checked_throughout(trip.route) }
  }

  // Without --to, only the piece whose own path was asked for may go into any folder.
  claim before Restorer.restore(_, trip) {
    last Subject.plan(subject, _) returned _
      and trip.homes.is_binding == (to is none and trip.piece.record.origin != subject.target)
  }

  contents = @contents()
  job = @plan_rebuild(contents, path, chosen) else return
  if job.plan.holder() is some(holder) { return @refuse_part_of(holder, job.target()) }

  Console.print("{display.path(job.target())} as of {display.exact_moment(@local, job.at)}")
  way = route_for(job.target(), to, places.locate_following_slash)
  @restore_pieces(job, way, is_to_origin: to is none)
  @name_left_behind(job, way)
  @name_left_out(job.plan)
  @name_what_may_be_lost(job, is_time_chosen: chosen is not none)
}

// What a rebuild has set out to do. `items` has all that's in the basket's records.
data Rebuild { items: [Item], subject: Subject, at: Moment, plan: Plan }

fn Rebuild.target(self) -> read Location { @subject.target }

// Chooses the time, unless the user has, and the pieces for it. If it can't, it says why.
fn Run.plan_rebuild(edit self, contents: Contents, path: Path, chosen: Moment?) -> Rebuild? {
  from contents

  // Going on without a folder would make a new one in its place, and then it couldn't come back.
  if contents.may_lack_item() {
    @complain("nothing was restored, since a piece may have been missed. Try again")
    return none
  }

  subject = @subject(contents.items, places.locate_following_slash(path))
  at = chosen else subject.latest_time() else {
    @complain("nothing from {display.path(subject.target)} is in the basket")
    return none
  }

  plan = subject.plan(at)
  Rebuild { items: contents.items, subject, at, plan }
}

fn Run.subject(self, items: [Item], target: Location) -> Subject {
  pieces = items.filter(found => found.record.origin.overlaps(target))
  var holders = Set<Id>()
  for piece in pieces {
    if piece.state is not :held or target.covers(piece.record.origin) { continue }
    if @basket.entry(piece.id).has_inside(target.relative_to(piece.record.origin)) {
      holders.add(piece.id)
    }
  }

  Subject { target, pieces, holders }
}

fn Run.refuse_part_of(edit self, holder: Item, target: Location) {
  folder = display.path(holder.record.origin)
  @complain(
    "{display.path(target)} was thrown away inside {folder}, which comes back whole. Restore that, or use copy to get just this"
  )
}

// If a folder is refused, its pieces don't belong in whatever has its name now.
fn Run.restore_pieces(edit self, job: Rebuild, way: Route, is_to_origin: Bool) {
  var refused = Set<Location>(), displaced = Set<Location>(), restored_before = List<Item>()
  var restorer = Restorer(@basket)
  past = Past(job.items)
  for piece in job.plan.pieces {
    origin = piece.record.origin
    if piece.state is :held and origin.parents().any(folder => refused.has(folder)) {
      @print(piece, "left with its folder")
      continue
    }

    homes = past.homes(piece, job.at, is_binding: is_to_origin and origin != job.target())
    match @restore_piece(edit restorer, Trip { piece, route: way, homes }) {
      :refused => refused.add(origin)
      :displaced(Displaced { place, was_purged }) => {
        refused.add(origin)
        @print(piece, "left with its folder")
        if not displaced.add(place) { continue }
        fate = if was_purged { "has been purged" } else { "has gone" }
        @complain(
          "{display.path(place)} {fate}, and something else has its name. Choose another with --to"
        )
      }
      :restored_before => restored_before.push(piece)
      :moved | :lost => {}
    }
  }

  // These come last, since one that was thrown away again has only now come back.
  for piece in restored_before { @confirm_in_place(piece, way) }
}

// Its origin will do too, since --to is how to get the rest of a rebuild that was partly refused.
fn Run.confirm_in_place(edit self, piece: Item, way: Route) {
  destination = display.path(way.destination(piece))
  if not way.suits(piece) {
    return @complain("can't restore item {piece.id} to {destination}: {Unfit.not_a_folder}")
  }

  routes = [way, Route.back_to_origin()]
  is_there = routes.any(tried => restore.confirm_earlier_move(@basket, piece, tried)) catch e {
    return @complain("can't tell if item {piece.id} is at {destination}: {e}")
  }

  if not is_there {
    @complain("item {piece.id} was restored before, and isn't at {destination}")
  }
}
