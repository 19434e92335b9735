// The command line.
import cli
import io
import settings
import system
import zone { Zone }
import ./basket { Basket }
import ./commands { Run }
import ./copying
import ./discard { Grace, Terms }
import ./item { Id, Session }
import ./keeping
import ./purge { Amount, Goal }
import ./restore
import ./sessions
import ./stage

// Only these can change a file. None of them replaces anything outside the basket.
claim never uses files except [
  files.read,
  io.Folder.open_to_edit,
  io.Folder.lock,
  io.Folder.sync,
  basket.create,
  basket.Basket.settle,
  basket.Basket.new_entry,
  basket.Basket.remove_if_vacant,
  basket.Entry.lock_record,
  basket.Entry.save_record,
  basket.Entry.receive,
  basket.Entry.move_new_folder,
  basket.Entry.note_stand_in,
  basket.Entry.release,
  basket.Entry.purge,
  sessions.end,
  sessions.forget,
  stage.Stage.new,
  stage.Stage.add_file,
  stage.Stage.add_link,
  stage.Stage.begin_folder,
  stage.Stage.finish_folder,
  stage.Stage.sync,
  stage.Stage.publish,
  stage.Stage.remove,
  restore.narrow_folder,
]

// Each of those steps has one way in, so that caller's claims cover every use of it.
claim never uses basket.Entry.release except [restore.Restorer.restore]
claim never uses basket.Basket.make_folder except [restore.Restorer.enter]
claim never uses basket.Entry.move_new_folder except [basket.Basket.make_folder]
claim never uses basket.Entry.note_stand_in except [basket.Basket.make_folder]
claim never uses basket.Entry.receive except [discard.discard]
claim never uses basket.Entry.save_record except [discard.discard, keeping.keep]
claim never uses basket.Entry.purge except [commands.Run.purge_item]
claim never uses stage.Stage.publish except [copying.copy_out]

// A trash folder that cleanup scripts, patrons and a purger can use at the same time.
data Options {
  basket: cli.File?,  // the shared folder, if it isn't $WASTEBASKET
  command: Command,
}

type Command =
  | init  // make the shared folder
  | put(paths: Paths, Put)  // throw files or folders away
  | keep(Keep)  // start the grace period of items again, but never shorten it
  | list(path: cli.File?, Listing)  // show what was thrown away, oldest first
  | find(text: Text?, Find)  // show what has this text in its name, also inside folders
  | copy_out(path: cli.File, CopyOut)  // copy a file or folder out of an item, which stays
  | restore(path: cli.File, Restore)  // bring back a file, or rebuild a folder from its pieces
  | restore_item(id: Id, RestoreItem)  // bring back one item, by its id
  | end_session(name: Session)  // say that a session is over, so that its items are purged first
  | purge(Purge)  // delete items whose grace period is over, and report them

type Paths = List<cli.File> where it.size > 0

data Put {
  session: Session?,                     // the computer session that they belong to
  grace: Grace = discard.default_grace,  // how long they're safe from the purger, such as 2h or 30d
}

data Keep {
  ids: List<Id>,
  session: Session?,                     // keep all of this session's items, in place of ids
  grace: Grace = discard.default_grace,  // how long they're safe from now, such as 2h or 30d
} where ids.is_empty() == (session is not none), "give either ids or --session"

data Listing {
  history: Bool,  // also show what has left the basket
}

data Find {
  under: cli.File?,   // only what was at or below this path
  session: Session?,  // only this session's items
  history: Bool,      // also show items that have left the basket, by their own names
}

data CopyOut {
  from: Id?,          // the item to copy it from
  session: Session?,  // only look in this session's items
  to: cli.File?,      // a path for the copy, in place of the one that it had
}

data Restore {
  // when it was as you want it, such as "2027-01-09 14:30". Without this, the last put is undone
  at: Text?,
  to: cli.File?,  // a new path for it, in place of its origin
}

data RestoreItem {
  to: cli.File?,  // a new path for it, in place of its origin
}

data Purge {
  free: Amount?,                   // stop once this much has been freed, such as 500M
  until_available: Amount?,        // free enough for the disk to have this much room
  all: Bool,                       // purge everything that may be purged
  forget_after: Duration = 2160h,  // how long to remember what was restored or purged, such as 90d
  dry_run: Bool,                   // only say what would be lost
}
  where [free is not none, until_available is not none, all].count(is_given => is_given) == 1,
    "give one of --free, --until-available and --all"

fn Purge.goal(self) -> Goal {
  if @free is some(amount) { return :free(amount) }
  if @until_available is some(amount) { :available(amount) } else { :everything }
}

Options is cli.Cli { basket as "-b --basket DIR", command as "COMMAND" }
Command is cli.Cli { copy_out as "copy" }
Put is cli.Cli { session as "-s --session NAME" }
Keep is cli.Cli { ids as "ID", session as "-s --session NAME" }
Find is cli.Cli { under as "--under PATH", session as "-s --session NAME" }

CopyOut is cli.Cli {
  from as "--from ID", session as "-s --session NAME", to as "--to PATH"
}

Restore is cli.Cli { at as "--at TIME" }

Purge is cli.Cli {
  free as "--free SIZE", until_available as "--until-available SIZE"
}

fn parse_time(text: Str, local: Zone) -> Moment {
  parsed = zone.parse_iso8601(text)
    else fail cli.invalid("wastebasket", "--at has to be a time, such as 2027-01-09T14:30")
  :unique(moment) = parsed.moment_in(local) else fail cli.invalid(
    "wastebasket",
    "the clocks changed then, so --at needs an offset, such as +01:00",
  )
  moment
}

fn run(options: Options) -> u8 {
  claim if options.command is :purge(how) and how.dry_run {
    basket.Entry.purge never called and Run.forget never called
  }

  path = options.basket?.path()
    else settings.path("WASTEBASKET")
    else return io.report(2, "wastebasket: name the basket with --basket or WASTEBASKET")

  if options.command is :init { basket.create(path) }
  local = zone.local(system.time_zone())
  opened = Basket.open(path)
  var this_run = Run(opened, local)
  match options.command {
    :init => {}
    :put(paths, how) =>
      this_run.put(paths, Terms { session: how.session, grace: how.grace, began: Clock.now() })
    :keep(how) => if how.session is some(session) {
      this_run.keep_session(session, how.grace)
    } else {
      this_run.keep(how.ids, how.grace)
    }
    :list(folder, how) => this_run.list(folder?.path() else "/", how.history)
    :find(text, how) =>
      this_run.find(text else "", how.under?.path() else "/", how.session, how.history)
    :copy_out(wanted, how) =>
      this_run.copy_out(wanted.path(), how.from, how.session, how.to?.path())
    :restore(target, how) => {
      at = how.at.map(text => parse_time(text, local)) catch e { return cli.report(e) }
      this_run.restore(target.path(), at, how.to?.path())
    }
    :restore_item(id, how) => this_run.restore_item(id, how.to?.path())
    :end_session(name) => sessions.end(path, name)
    :purge(how) => {
      this_run.purge(how.goal(), how.dry_run)
      if not how.dry_run { this_run.forget(how.forget_after) }
    }
  }

  this_run.exit_code
}

pub fn main() -> u8 {
  options = cli.read<Options>("wastebasket") catch e { return cli.report(e) }
  run(options) catch e { io.report(1, "wastebasket: {e}") }
}
