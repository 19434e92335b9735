// The commands, which print what happened and return an exit code. This file has what they share,
// and the small ones, `put` and `list`.
part commands/copy, commands/find, commands/keep, commands/losses, commands/purge
part commands/restore, commands/restore_item, commands/restore_report

import cli
import io
import printf
import zone { Zone }
import ./basket { Basket, Contents }
import ./branch { Problem }
import ./copying
import ./discard { Grace, Terms }
import ./display
import ./folders
import ./homes { Homes, Past }
import ./identity { Identity }
import ./inspect
import ./item { Id, Item, Session, State }
import ./keeping
import ./location { Location }
import ./places
import ./policy
import ./purge { Goal, Need }
import ./rebuild { Plan, Subject }
import ./renames
import ./restore { Displaced, Restorer, Trip }
import ./route { Route, Unfit }
import ./search { Part, Query, Thing }
import ./sessions
import ./stage

// One run of the program. A failure that concerns one item is reported, and the run goes on.
pub type Run { basket: read Basket, local: Zone, pub readonly exit_code: u8 = 0 }

pub fn Run.new(basket: Basket, take local: Zone) -> Run { Run { basket, local } }

fn Run.complain(edit self, message: Str) {
  io.print_error("wastebasket: {printf.replace_control_chars(message)}")
  @exit_code = 1
}

fn Run.print(self, shown: Item, status: Str) { Console.print(display.row(@local, shown, status)) }

fn Run.print_found(self, holder: Item, thing: Thing) {
  Console.print(display.found_row(@local, holder, display.status(@local, holder), thing))
}

fn Run.name_problem(edit self, verb: Str, holder: Item, problem: Problem) {
  @complain("can't {verb} {display.raw_path(problem.path)} in item {holder.id}: {problem.reason}")
}

fn Run.contents(edit self) -> Contents {
  contents = @basket.contents()
  for damage in contents.damaged { @complain("can't read item {damage.id}: {damage.reason}") }

  contents
}

// `locate` says which place the path that was typed after --to means.
fn route_for(
  from: Location,
  to: Path?,
  locate: fn(Path) -> Location fails io.Error,
  is_for_named_item: Bool = false,
) -> Route {
  typed = to else return Route.back_to_origin()
  Route { from, to: locate(typed), is_for_named_item, needs_folder: places.ends_in_slash(typed) }
}

// The user has chosen no folder, so a piece goes to its origin, and each folder on the way is
// checked.
spec fn is_checked_throughout(way: Route) -> Bool {
  way.from.names.is_empty() and way.to.names.is_empty() and not way.is_for_named_item
}

pub fn Run.put(edit self, paths: [cli.File], terms: Terms) {
  // All that it prints is the promise of the record that it has just saved.
  claim before Console.print(line) {
    last discard.discard(_, _, given) returned (id, record)
      and given == terms
      and line == display.receipt(old @local, id, record.keep_until, record.origin)
  }

  for path in paths {
    (id, record) = discard.discard(@basket, path.path(), terms) catch e {
      @complain("can't throw away {path}: {e}")
      continue
    }

    Console.print(display.receipt(@local, id, record.keep_until, record.origin))
  }
}

// Lists what came from `path` or below it, and the folders that were thrown away around it.
pub fn Run.list(edit self, path: Path, with_history: Bool) {
  location = places.locate_following_slash(path)
  for found in @contents().items {
    if (with_history or found.state is :held) and found.record.origin.overlaps(location) {
      @print(found, display.status(@local, found))
    }
  }
}
