// The command line.
import cli
import io
import settings
import system
import zone { Zone }
import ./basket { Basket }
import ./discard { Grace, Terms }
import ./display
import ./item { Session }

// A trash folder that cleanup scripts, patrons and a purger can use at the same time.
data Options {
  basket: cli.File?,  // the shared folder, if it isn't $WASTEBASKET
  command: Command,
}

type Command =
  | init                    // make the shared folder
  | put(paths: Paths, Put)  // throw files or folders away

type Paths = List<cli.File> where it.size > 0

data Put {
  session: Session?,    // the computer session that they belong to
  grace: Grace = 168h,  // how long they're safe from the purger, such as 2h or 30d
}

Options is cli.Cli { basket as "-b --basket DIR", command as "COMMAND" }
Put is cli.Cli { session as "-s --session NAME" }

// One path that can't be thrown away doesn't stop the others.
fn put(basket: Basket, local: Zone, paths: Paths, terms: Terms) -> u8 {
  var exit_code: u8 = 0
  for path in paths {
    (id, record) = discard.discard(basket, path.path(), terms) catch e {
      exit_code = io.report(1, "wastebasket: can't throw away {path}: {e}")
      continue
    }

    Console.print(
      "{id}\tkept until {display.moment(local, record.keep_until)}\t{display.path(record.origin)}"
    )
  }

  exit_code
}

fn run(options: Options) -> u8 {
  path = options.basket?.path()
    else settings.path("WASTEBASKET")
    else return io.report(2, "wastebasket: name the basket with --basket or WASTEBASKET")

  local = zone.local(system.time_zone())
  match options.command {
    :init => {
      basket.create(path)
      0
    }
    :put(paths, how) =>
      put(Basket.open(path), local, paths, Terms { session: how.session, grace: how.grace })
  }
}

fn main() -> u8 {
  options = cli.read<Options>("wastebasket") catch e { return cli.report(e) }
  run(options) catch e { io.report(1, "wastebasket: {e}") }
}
