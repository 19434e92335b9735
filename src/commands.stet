// The commands, which print what happened and return an exit code.
part finding

import cli
import io
import printf
import zone { Zone }
import ./basket { Basket, Contents }
import ./branch { Problem }
import ./copying
import ./discard { Grace, Terms }
import ./display
import ./folders
import ./homes { Homes, Past }
import ./inspect
import ./identity { Identity }
import ./item { Id, Item, Session, State }
import ./keeping
import ./location { Location }
import ./places
import ./policy
import ./purge { Goal }
import ./rebuild { Subject }
import ./renames
import ./restore { Displaced, Restorer, Trip }
import ./route { Route, Unfit }
import ./search { Part, Query, Thing }
import ./sessions
import ./stage

// One run of the program. A failure that concerns one item is reported, and the run goes on.
pub type Run { basket: read Basket, local: Zone, pub readonly exit_code: u8 = 0 }

pub fn Run.new(basket: Basket, take local: Zone) -> Run { Run { basket, local } }

fn Run.complain(edit self, message: Str) {
  io.print_error("wastebasket: {printf.replace_control_chars(message)}")
  @exit_code = 1
}

fn Run.print(self, shown: Item, status: Str) { Console.print(display.row(@local, shown, status)) }

fn Run.contents(edit self) -> Contents {
  contents = @basket.contents()
  for damage in contents.damaged { @complain("can't read item {damage.id}: {damage.reason}") }

  contents
}

pub fn Run.put(edit self, paths: [cli.File], terms: Terms) {
  // All that it prints is the promise of the record that it has just saved.
  claim before Console.print(line) {
    last discard.discard(_, _, given) returned (id, record)
      and given == terms
      and line == display.receipt(old @local, id, record.keep_until, record.origin)
  }

  for path in paths {
    (id, record) = discard.discard(@basket, path.path(), terms) catch e {
      @complain("can't throw away {path}: {e}")
      continue
    }

    Console.print(display.receipt(@local, id, record.keep_until, record.origin))
  }
}

pub fn Run.keep(edit self, ids: [Id], grace: Grace) {
  for id in ids {
    match @keep_item(id, grace) {
      :restored => @complain("item {id} has already been restored")
      :unknown => @complain("there's no item {id}")
      :kept | :failed | :lost => {}
    }
  }
}

pub fn Run.keep_session(edit self, session: Session, grace: Grace) {
  var had_item = false
  for found in @contents().items {
    if found.record.session != session { continue }
    if @keep_item(found.id, grace) is :kept | :failed { had_item = true }
  }

  if not had_item { @complain("nothing from session {session} is in the basket") }
}

type Keeping = kept | failed | lost | restored | unknown

// Prints the item's new promise, or names it if that fails or it has been purged.
fn Run.keep_item(edit self, id: Id, grace: Grace) -> Keeping {
  // All that it prints is the promise of the record that it has just saved for this item.
  claim before Console.print(line) {
    last keeping.keep(entry, given) returned some(record)
      and entry.id == id
      and given == grace
      and line == display.receipt(old @local, id, record.keep_until, record.origin)
  }

  {
    if not @basket.may_use(id) { return :unknown }
    if @basket.with_entry(id, entry => keeping.keep(entry, grace)) is some(some(record)) {
      Console.print(display.receipt(@local, id, record.keep_until, record.origin))
      return :kept
    }

    gone = @basket.find(id) else return :unknown
    match gone.state {
      :held => :unknown  // Its put hadn't finished.
      :restored(_) => :restored
      :purging | :purged => {
        @complain_of_loss(gone)
        :lost
      }
    }
  } catch e {
    @complain("can't keep item {id}: {e}")
    :failed
  }
}

// Lists what came from `path` or below it, and the folders that were thrown away around it.
pub fn Run.list(edit self, path: Path, with_history: Bool) {
  location = places.locate_following_slash(path)
  for found in @contents().items {
    if (with_history or found.state is :held) and found.record.origin.overlaps(location) {
      @print(found, display.status(@local, found))
    }
  }
}

// `locate` says which place the path that was typed after --to means.
fn route_for(
  from: Location,
  to: Path?,
  locate: fn(Path) -> Location fails io.Error,
  is_for_named_item: Bool = false,
) -> Route {
  typed = to else return Route.back_to_origin()
  Route { from, to: locate(typed), is_for_named_item, needs_folder: places.ends_in_slash(typed) }
}

// The user has chosen no folder, so a piece goes to its origin, and each folder on the way is
// checked.
spec fn is_checked_throughout(way: Route) -> Bool {
  way.from.names.is_empty() and way.to.names.is_empty() and not way.is_for_named_item
}

pub fn Run.restore_item(edit self, id: Id, to: Path?) {
  claim before Restorer.restore(_, trip) {
    if to is none { is_checked_throughout(trip.route) }
  }

  found = @basket.find(id) else return @complain("there's no item {id}")
  way = route_for(found.record.origin, to, places.locate, is_for_named_item: true)
  var restorer = Restorer(@basket)
  trip = Trip { piece: found, route: way, homes: Homes.of_named(found) }
  if @restore_piece(edit restorer, trip) is :restored_before {
    _ = restore.confirm_earlier_move(@basket, found, way)
    @complain("item {id} has already been restored")
  }
}

type Outcome = moved | refused | displaced(Displaced) | restored_before | lost

fn Run.restore_piece(edit self, edit restorer: Restorer, trip: Trip) -> Outcome {
  piece = trip.piece
  destination = display.path(trip.destination())
  was_moved = (piece.state is :held and restorer.restore(trip)) catch e {
    if e is Displaced(by) { return :displaced(by) }
    @complain("can't restore item {piece.id} to {destination}: {e}")
    return :refused
  }

  if was_moved {
    @print(piece, "restored to {destination}")
    return :moved
  }

  if @basket.find(piece.id)?.state is some(:restored(_)) {
    @print(piece, "already restored")
    return :restored_before
  }

  @name_as_lost(piece)
  :lost
}

fn Run.name_as_lost(edit self, piece: Item) {
  @print(piece, "purged")
  @complain_of_loss(piece)
}

fn Run.complain_of_loss(edit self, piece: Item) {
  @complain("item {piece.id} has been purged, so {display.path(piece.record.origin)} is lost")
}

fn Run.subject(self, items: [Item], target: Location) -> Subject {
  pieces = items.filter(found => found.record.origin.overlaps(target))
  var holders = Set<Id>()
  for piece in pieces {
    if piece.state is not :held or target.covers(piece.record.origin) { continue }
    if @basket.entry(piece.id).has_inside(target.relative_to(piece.record.origin)) {
      holders.add(piece.id)
    }
  }

  Subject { target, pieces, holders }
}

// Rebuilds what was at `path` at the chosen time. If it's cut off, running it again finishes it.
pub fn Run.restore(edit self, path: Path, chosen: Moment?, to: Path?) {
  // Nothing is restored but the pieces of the plan for the time that was asked for.
  claim before Restorer.restore(_, trip) {
    last Subject.plan(_, planned_at) returned planned
      and planned.pieces.has(trip.piece)
      and if chosen is some(asked) { planned_at == asked }
  }

  claim before Restorer.restore(_, trip) {
    not trip.route.is_for_named_item and if to is none { is_checked_throughout(trip.route) }
  }

  // Without --to, only the piece whose own path was asked for may go into any folder.
  claim before Restorer.restore(_, trip) {
    last Subject.plan(subject, _) returned _
      and trip.homes.is_binding == (to is none and trip.piece.record.origin != subject.target)
  }

  contents = @contents()

  // Going on without a folder would make a new one in its place, and then it couldn't come back.
  if contents.damaged.any(damage => damage.may_pass) {
    return @complain("nothing was restored, since a piece may have been missed. Try again")
  }

  subject = @subject(contents.items, places.locate_following_slash(path))
  target = display.path(subject.target)
  at = chosen
    else subject.latest_time()
    else return @complain("nothing from {target} is in the basket")
  when = display.exact_moment(@local, at)
  plan = subject.plan(at)
  if plan.wrappers.last_where(wrapper => wrapper.state is :held) is some(holder) {
    folder = display.path(holder.record.origin)
    return @complain(
      "{target} was thrown away inside {folder}, which comes back whole. Restore that, or use copy to get just this"
    )
  }

  Console.print("{target} as of {when}")
  taken = route_for(subject.target, to, places.locate_following_slash)
  past = Past(contents.items)
  @restore_pieces(plan.pieces, taken, piece => {
    past.homes(piece, at, is_binding: to is none and piece.record.origin != subject.target)
  })

  outsiders = renames.outsiders(contents.items, subject.target, at)
  @name_left_behind(outsiders, plan.pieces, subject.target, taken)
  for piece in plan.came_later { @print(piece, "not there yet") }
  if plan.gone_before + plan.came_later.size > 0 {
    Console.print(
      "left out: {plan.gone_before} thrown away before then, {plan.came_later.size} not there yet"
    )
  }

  for lost in plan.wrappers {
    @complain(
      "{display.path(lost.record.origin)} has been purged, with whatever it had of {target}"
    )
  }

  last_put = plan.pieces.map(piece => piece.record.discarded).max()
    else return @complain("nothing that was in {target} at that time is in the basket")
  if chosen is none { @warn_of_newer(subject.pieces, subject.target, last_put) }
}

// A purged folder can't be looked into. So if one from above `place` went after what's been given
// from there, it may have had the one that the user wants. The items have to be in time order.
fn Run.warn_of_newer(edit self, items: [Item], place: Location, given: Moment) {
  for found in reverse items {
    record = found.record
    if record.discarded < given { return }
    if not record.traits.is_folder or record.origin == place or not record.origin.covers(place) {
      continue
    }

    if @is_lost_by_now(found) {
      return @complain(
        "{display.path(record.origin)} was thrown away later, as item {found.id}, and has been purged. It may have had a newer {display.path(place)}"
      )
    }
  }
}

// A purge may have taken it since it was read.
fn Run.is_lost_by_now(self, found: Item) -> Bool {
  if found.state is not :held { return found.state.is_lost() }
  @basket.find(found.id) is some(latest) and latest.state.is_lost()
}

// If a folder is refused, its pieces don't belong in whatever has its name now.
fn Run.restore_pieces(edit self, pieces: [Item], way: Route, homes_of: fn(Item) -> Homes) {
  var refused = Set<Location>(), displaced = Set<Location>(), restored_before = List<Item>()
  var restorer = Restorer(@basket)
  for piece in pieces {
    origin = piece.record.origin
    if piece.state is :held and origin.parents().any(folder => refused.has(folder)) {
      @print(piece, "left with its folder")
      continue
    }

    match @restore_piece(edit restorer, Trip { piece, route: way, homes: homes_of(piece) }) {
      :refused => refused.add(origin)
      :displaced(Displaced { place, was_purged }) => {
        refused.add(origin)
        @print(piece, "left with its folder")
        if not displaced.add(place) { continue }
        fate = if was_purged { "has been purged" } else { "has gone" }
        @complain(
          "{display.path(place)} {fate}, and something else has its name. Choose another with --to"
        )
      }
      :restored_before => restored_before.push(piece)
      :moved | :lost => {}
    }
  }

  // These come last, since one that was thrown away again has only now come back.
  for piece in restored_before { @confirm_in_place(piece, way) }
}

// Its origin will do too, since --to is how to get the rest of a rebuild that was partly refused.
fn Run.confirm_in_place(edit self, piece: Item, way: Route) {
  destination = display.path(way.destination(piece))
  if not way.suits(piece) {
    return @complain("can't restore item {piece.id} to {destination}: {Unfit.not_a_folder}")
  }

  routes = [way, Route.back_to_origin()]
  is_there = routes.any(tried => restore.confirm_earlier_move(@basket, piece, tried)) catch e {
    return @complain("can't tell if item {piece.id} is at {destination}: {e}")
  }

  if not is_there {
    @complain("item {piece.id} was restored before, and isn't at {destination}")
  }
}

// Pieces don't follow a folder that's renamed, so the user has to be told of them.
fn Run.name_left_behind(
  edit self,
  outsiders: [Item],
  pieces: [Item],
  target: Location,
  way: Route,
) {
  var folders = renames.recorded_folders(pieces, target)
  folders.extend(@folders_inside(pieces, way, renames.dated_inodes(outsiders)))
  for found in renames.thrown_out_of(outsiders, folders) {
    if found.state.is_lost() {
      @name_as_lost(found)
    } else {
      @print(found, "left out: its folder was renamed")
      @complain("item {found.id} went before its folder was renamed. Use restore-item with --to")
    }
  }
}

// No record says which folders were moved into a piece, so this looks in those that have come back.
fn Run.folders_inside(edit self, pieces: [Item], way: Route, inodes: Set<Int>) -> List<Identity> {
  var folders = List<Identity>(), searched = Set<Location>()
  if inodes.is_empty() { return folders }
  for piece in pieces {
    origin = piece.record.origin
    if not piece.record.traits.is_folder or searched.has(origin) { continue }
    if origin.parents().any(folder => searched.has(folder)) { continue }
    {
      (parent, name) = restore.find_at_destination(piece, way) else continue
      searched.add(origin)
      folders.append(inspect.folders_below(parent, name, inodes))
    } catch e {
      @complain("can't look for renamed folders in item {piece.id}: {e}")
    }
  }

  folders
}

// Finishes the purges that were cut off, and then follows the policy until the goal is met.
pub fn Run.purge(edit self, goal: Goal, is_dry_run: Bool) {
  claim if is_dry_run {
    basket.Entry.purge never called and stage.remove_if_abandoned never called
  }

  if not is_dry_run { @free_abandoned_copies() }
  var needed = goal.bytes(@basket)
  items = @contents().items
  unfinished = items.filter(found => found.state is :purging)
  var lost = List<Item>(), freed = 0, is_met = false
  for next in unfinished + policy.queue(items, sessions.ended(@basket.path), Clock.now()) {
    if next.state is :held {
      if not is_dry_run { needed = @still_needed(goal, needed) }
      is_met = needed == 0
      if is_met { break }
    }

    if is_dry_run {
      @print(next, "would be purged")
      lost.push(next)
    } else if not @purge_item(next.id, edit lost) {
      continue
    }

    // Only forged sizes can reach the limit, and they mustn't stop the purger.
    freed = freed.saturating_add(next.record.traits.bytes)
    needed = needed.map(bytes => max(bytes - next.record.traits.bytes, 0))
  }

  if goal is :available(_) and not is_dry_run and not is_met { needed = @still_needed(goal, 0) }
  for folder in purge.incomplete_folders(items, lost) { @print(folder, "incomplete without those") }

  Console.print("{if is_dry_run { "would free" } else { "freed" }} {display.size(freed)}")
  if needed is some(bytes) and bytes > 0 {
    @complain("{display.size(bytes)} short, since nothing else can be purged yet")
  }
}

// If the disk can't say, nothing more is purged.
fn Run.still_needed(edit self, goal: Goal, by_records: Int?) -> Int? {
  goal.bytes_still_needed(@basket, by_records) catch e {
    @complain("can't tell how much room there is: {e}")
    0
  }
}

// This comes first, so that no item is purged for the room that these take.
fn Run.free_abandoned_copies(edit self) {
  var has_freed = false
  for name in stage.names(@basket) {
    was_removed = stage.remove_if_abandoned(@basket, name) catch e {
      @complain("can't remove the unfinished {name}: {e}")
      continue
    }

    if was_removed { has_freed = true }
  }

  if has_freed { @basket.settle() }
}

// Returns true if its space has been freed. It's added to `lost` even if it then can't be deleted.
fn Run.purge_item(edit self, id: Id, edit lost: List<Item>) -> Bool {
  // Nothing is deleted until the row that calls it purged has been sent out.
  claim before io.Folder.remove_tree(_, _, _) {
    last basket.Entry.read returned some(seen)
      and seen.id == id
      and last Run.report_loss(_, reported) returned _
      and reported == seen
  }

  was_freed = @basket.with_entry(id, entry => entry.purge(claimed => {
    @report_loss(claimed)
    lost.push(claimed)
  })) catch e {
    @complain("can't purge item {id}: {e}")
    return false
  }

  was_freed else false
}

// Output to a pipe or a file is buffered, and a kill would lose it after the item had gone. If it
// can't be written, as on a full disk, the purge goes on, and `list --history` still has the loss.
fn Run.report_loss(self, lost: Item) {
  claim Console.print(display.row(@local, lost, "purged")) called
  claim after Console.print(_) returned _ { Stdout.flush called }

  @print(lost, "purged")
  _ = Stdout.flush()
}

// Removes the records of what left the basket over `age` ago, since they take space too.
pub fn Run.forget(edit self, age: Duration) {
  cutoff = Clock.now() - age
  items = @basket.contents().items
  needed = folders.with_held_pieces(items)
  needed_homes = homes.of_held(items)
  for id in @basket.ids() {
    if needed.has(id) { continue }
    _ = @basket.with_entry(id, entry => @basket.forget(entry, cutoff, needed_homes)) catch e {
      @complain("can't forget item {id}: {e}")
    }
  }

  held = items.filter(found => found.state is :held)
  sessions.forget(@basket.path, cutoff, Set.of(held.filter_map(found => found.record.session)))
}
