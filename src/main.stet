// The command line.
import cli
import io
import settings
import ./basket

// A trash folder that cleanup scripts, patrons and a purger can use at the same time.
data Options {
  basket: cli.File?,  // the shared folder, if it isn't $WASTEBASKET
  command: Command,
}

type Command =
  | init  // make the shared folder

Options is cli.Cli { basket as "-b --basket DIR", command as "COMMAND" }

fn run(options: Options) -> u8 {
  path = options.basket?.path()
    else settings.path("WASTEBASKET")
    else return io.report(2, "wastebasket: name the basket with --basket or WASTEBASKET")

  match options.command {
    :init => basket.create(path)
  }

  0
}

fn main() -> u8 {
  options = cli.read<Options>("wastebasket") catch e { return cli.report(e) }
  run(options) catch e { io.report(1, "wastebasket: {e}") }
}
