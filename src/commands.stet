// The commands, which print what happened and return an exit code.
import cli
import io
import system
import zone { Zone }
import ./basket { Basket }
import ./discard { Terms }
import ./display
import ./item { Item }
import ./places

// One run of the program. A failure that concerns one item is reported, and the run goes on.
pub type Run { basket: Basket, local: Zone, pub readonly exit_code: u8 = 0 }

pub fn Run.new(take basket: Basket) -> Run { Run { basket, local: zone.local(system.time_zone()) } }

fn Run.complain(edit self, message: LogLine) { @exit_code = io.report(1, "wastebasket: {message}") }

fn Run.print(self, shown: Item, status: Str) { Console.print(display.row(@local, shown, status)) }

fn Run.items(edit self) -> List<Item> {
  contents = @basket.contents()
  for damage in contents.damaged {
    @complain("can't read item {damage.id}: {system.unquoted_line(damage.reason)}")
  }

  contents.items
}

pub fn Run.put(edit self, paths: [cli.File], terms: Terms) {
  for path in paths {
    (id, record) = discard.discard(@basket, path.path(), terms) catch e {
      @complain("can't throw away {path}: {e}")
      continue
    }

    until = display.moment(@local, record.keep_until)
    Console.print("{id}\tkept until {until}\t{display.path(record.origin)}")
  }
}

// Lists what came from `path` or below it, and the folders that were thrown away around it.
pub fn Run.list(edit self, path: Path) {
  location = places.locate(path)
  for found in @items() {
    if found.record.origin.overlaps(location) { @print(found, display.status(@local, found)) }
  }
}
