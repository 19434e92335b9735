// Copying one thing out of an item. It takes no lock on the item, and leaves it as it is.
import file_details
import file_trees { WalkEntry }
import io
import system
import unix { Metadata, Process }
import ./access
import ./basket { Basket, Entry }
import ./branch { Branch, Obstacle, Problem }
import ./item { Account, Item }
import ./location { Name }
import ./placement
import ./places
import ./rights { Access }
import ./route { Route, Unfit }
import ./stage { Stage }

pub table Refusal  | message: LogLine {
  taken            | "something has that name. Choose another with --to"
  no_folder        | "its folder isn't there. Choose another place with --to"
  not_their_folder | "that folder belongs to someone else. If that's right, give both --from and --to"
}

pub Refusal is Shown {
  fn text(self) -> LogLine { @message }
}

pub type Outcome = copied | item_left | obstructed(List<Problem>)

// Copies `piece`, which is the item `holder` or a part of it.
pub fn copy_out(basket: Basket, holder: Item, piece: Item, route: Route) -> Outcome {
  // Nothing is published unless it met no obstacle, and has since been synced.
  claim before Stage.publish(_, _, _) {
    last fill returned problems
      and problems.is_empty()
      and after fill returned _ { Stage.sync returned _ }
  }

  // The item was still there after it had been read, so no purge had begun to delete it.
  claim before Stage.publish(_, _, _) {
    after fill returned _ {
      any Entry.has_item(entry) returned true { entry.id == holder.id }
    }
  }

  // It goes where the route says, into a folder that has been checked as for a restore.
  claim before Stage.publish(_, parent, name) {
    placement.was_checked(parent, piece, route) and any places.open_folder(folder) returned opened {
      identical(opened, parent)
        and folder.names + [name]
          == route.to.names + piece.record.origin.names[route.from.names.size..]
    }
  }

  claim if succeeds and result is :copied { Stage.publish returned _ }

  _ = open_destination(basket, piece, route)
  copied = Branch(holder.record.origin, piece.record.origin)
  stage.with_stage(basket, draft => {
    problems = basket.while_held(holder.id, entry => fill(draft, entry, copied, holder.keeper))
      else return Outcome.item_left
    if not problems.is_empty() { return Outcome.obstructed(problems) }
    draft.sync()

    // That may have taken minutes, and the folder may have been thrown away or changed hands.
    (parent, name) = open_destination(basket, piece, route)
    draft.publish(parent, name) catch e {
      if e.reason is :exists { fail Refusal.taken }
      if e.reason is :cross_device { fail Unfit.other_disk }
      fail e
    }

    Outcome.copied
  })
}

// Returns the open folder that the copy goes into, and its name there.
fn open_destination(basket: Basket, piece: Item, route: Route) -> (io.Folder, Name) {
  destination = route.destination(piece)
  if basket.location.covers(destination) { fail Unfit.into_basket }
  (folder, name) = destination.split() else fail Refusal.taken
  parent = places.open_folder(folder) catch io.Error { reason: :missing | :not_folder, .. } {
    fail Refusal.no_folder
  }

  if parent.exists(name) { fail Refusal.taken }
  if not route.suits(piece) { fail Unfit.not_a_folder }
  if file_details.metadata_of(parent).device != file_details.metadata_of(basket.items).device {
    fail Unfit.other_disk
  }

  if not placement.may_enter(piece, route, folder, parent) { fail Refusal.not_their_folder }
  (parent, name)
}

// Returns what stands in the way. The copy is whole if there's nothing.
fn fill(draft: Stage, entry: Entry, copied: Branch, keeper: Account?) -> List<Problem> {
  // Root only copies a file from anyone else's item if they have the right to read that very file.
  claim before Stage.add_file(_, _, file, given) {
    given == keeper
      and (keeper?.user == 0
        or (last Process.user returned copier and copier != 0)
        or (last access.permissions(judged) returned found
          and identical(judged, file.handle)
          and rights.surely_has(keeper?.user, :read_file, found)))
  }

  // Looking first finds every obstacle, before a large copy has taken up the shared disk.
  obstacles = copied.walk(entry, met => { _ = open_original(copied, met, keeper) })
  if not obstacles.is_empty() { return obstacles }

  var is_spoiled = false, unfinished = 0, is_begun = false
  problems = copied.walk(entry, met => {
    if is_spoiled { return }
    {
      original = open_original(copied, met, keeper) else return
      is_begun = true
      below = copied.below_top(met)
      match original {
        :file(opened) => draft.add_file(below, opened, keeper)
        :link(target, found) => draft.add_link(below, target, found, keeper)
        :folder_begins => {
          unfinished += 1
          draft.begin_folder(below)
        }
        :folder_ends(opened) => {
          unfinished -= 1
          draft.finish_folder(below, opened, keeper)
        }
      }
    } catch e {
      is_spoiled = true
      fail e
    }
  })

  // A program that's still running can move things inside the item, and a walk passes over those.
  if problems.is_empty() and (unfinished != 0 or not is_begun) {
    fail entry.folder.error(basket.item_name, :changed)
  }

  problems
}

type Original = file(io.File) | link(List<u8>, Metadata) | folder_begins | folder_ends(io.File)

// Returns none for a folder that's only on the way. A patron can swap the names in their own item
// at any moment, so it's always an open file or folder whose rights are judged.
fn open_original(copied: Branch, met: WalkEntry, keeper: Account?) -> Original? {
  is_on_the_way = copied.is_on_the_way(met)
  is_for_patron = rights.is_for_patron(keeper, Process.user())
  if is_for_patron {
    if not branch.is_item(met) {
      check_access(keeper, folder_access(is_on_the_way or copied.is_top(met)), met.folder, met)
    }

    if met.event is :found(:folder) {
      check_access(keeper, folder_access(is_on_the_way), open_as(:folder, met).handle, met)
    }
  }

  if is_on_the_way { return none }
  match met.event {
    :found(:file) => {
      opened = open_as(:file, met)
      if is_for_patron { check_access(keeper, :read_file, opened.handle, met) }
      :file(opened)
    }
    :found(:link) => {
      found = file_trees.metadata_of(met) else fail file_trees.error_at(met, :missing)
      :link(file_trees.link_target_of(met), found)
    }
    :found(:folder) => :folder_begins
    :leaving(_) => :folder_ends(open_as(:folder, met))
    else => fail Obstacle.special
  }
}

fn folder_access(is_on_the_way: Bool) -> Access {
  if is_on_the_way { :pass_through } else { :read_folder }
}

fn check_access(keeper: Account?, wanted: Access, opened: system.OpenFile, met: WalkEntry) {
  found = access.permissions(opened) catch reason { fail file_trees.error_at(met, reason) }
  if not rights.surely_has(keeper?.user, wanted, found) { fail Obstacle.not_the_patrons }
}

fn open_as(kind: system.FileKind, met: WalkEntry) -> io.File {
  opened = file_trees.open_entry(met) else fail file_trees.error_at(met, :missing)
  if file_details.metadata_of(opened).kind != kind { fail file_trees.error_at(met, :changed) }
  opened
}
