// The commands, which print what happened and return an exit code.
import cli
import io
import system
import zone { Zone }
import ./basket { Basket }
import ./discard { Terms }
import ./display
import ./item { Id, Item, State }
import ./places
import ./policy
import ./purge { Goal }
import ./restore { Route }
import ./sessions

// One run of the program. A failure that concerns one item is reported, and the run goes on.
pub type Run { basket: Basket, local: Zone, pub readonly exit_code: u8 = 0 }

pub fn Run.new(take basket: Basket) -> Run { Run { basket, local: zone.local(system.time_zone()) } }

fn Run.complain(edit self, message: LogLine) { @exit_code = io.report(1, "wastebasket: {message}") }

fn Run.print(self, shown: Item, status: Str) { Console.print(display.row(@local, shown, status)) }

fn Run.items(edit self) -> List<Item> {
  contents = @basket.contents()
  for damage in contents.damaged {
    @complain("can't read item {damage.id}: {system.unquoted_line(damage.reason)}")
  }

  contents.items
}

pub fn Run.put(edit self, paths: [cli.File], terms: Terms) {
  for path in paths {
    (id, record) = discard.discard(@basket, path.path(), terms) catch e {
      @complain("can't throw away {path}: {e}")
      continue
    }

    until = display.moment(@local, record.keep_until)
    Console.print("{id}\tkept until {until}\t{display.path(record.origin)}")
  }
}

// Lists what came from `path` or below it, and the folders that were thrown away around it.
pub fn Run.list(edit self, path: Path, with_history: Bool) {
  location = places.locate(path)
  for found in @items() {
    if (with_history or found.state is :held) and found.record.origin.overlaps(location) {
      @print(found, display.status(@local, found))
    }
  }
}

pub fn Run.restore_item(edit self, id: Id, to: Path?) {
  found = @basket.find(id) else return @complain("there's no item {id}")
  route = if to is some(path) {
    Route { from: found.record.origin, to: places.locate(path) }
  } else {
    Route.back_to_origin()
  }

  _ = @restore_piece(found, route)
}

// Returns false if the piece is still in the basket.
fn Run.restore_piece(edit self, piece: Item, route: Route) -> Bool {
  destination = display.path(route.destination(piece))
  was_moved = (piece.state is :held and restore.restore(@basket, piece, route)) catch e {
    @complain("can't restore item {piece.id} to {destination}: {e}")
    return false
  }

  if was_moved {
    @print(piece, "restored to {destination}")
  } else if @basket.find(piece.id)?.state == State.restored {
    @complain("item {piece.id} has already been restored")
  } else {
    @complain("item {piece.id} has been purged, so {display.path(piece.record.origin)} is lost")
  }

  true
}

// Finishes the purges that were cut off, and then follows the policy until the goal is met.
pub fn Run.purge(edit self, goal: Goal) {
  wanted = goal.bytes(@basket)
  items = @items()
  unfinished = items.filter(found => found.state is :purging)
  var freed = 0
  for next in unfinished + policy.queue(items, sessions.ended(@basket.path), Clock.now()) {
    if next.state is :held and wanted is some(bytes) and freed >= bytes { break }
    was_purged = @basket.entry(next.id).purge(lost => @print(lost, "purged")) catch e {
      @complain("can't purge item {next.id}: {e}")
      continue
    }

    if was_purged { freed += next.record.traits.bytes }
  }

  Console.print("freed {display.size(freed)}")
  if wanted is some(bytes) and freed < bytes {
    @complain("{display.size(bytes - freed)} short, since nothing else can be purged yet")
  }
}
