// Copying one thing out of an item. It takes no lock on the item, and leaves it as it is.
import file_details
import file_trees { WalkEntry }
import io
import ./basket { Basket, Entry }
import ./branch { Branch, Problem }
import ./item { Item }
import ./location { Name }
import ./places
import ./restore { Route }
import ./stage { Stage }

pub table Refusal  | message: LogLine {
  taken            | "something has that name. Choose another with --to"
  no_folder        | "its folder isn't there. Choose another place with --to"
  into_basket      | "it would end up inside the basket"
  other_disk       | "that isn't on the same file system as the basket"
  not_their_folder | "that folder belongs to someone else. If that's right, give both --from and --to"
}

pub Refusal is Shown {
  fn text(self) -> LogLine { @message }
}

pub type Outcome = copied | item_left | obstructed(List<Problem>)

// Copies `piece`, which is the item `holder` or a part of it.
pub fn copy_out(basket: Basket, holder: Item, piece: Item, route: Route) -> Outcome {
  _ = open_destination(basket, piece, route)
  copied = Branch(holder.record.origin, piece.record.origin)
  stage.with_stage(basket, draft => {
    problems = basket.while_held(holder.id, entry => fill(draft, entry, copied))
      else return Outcome.item_left
    if not problems.is_empty() { return Outcome.obstructed(problems) }
    draft.sync()

    // That may have taken minutes, and the folder may have been thrown away or changed hands.
    (parent, name) = open_destination(basket, piece, route)
    draft.publish(parent, name) catch e {
      if e.reason is :exists { fail Refusal.taken }
      if e.reason is :cross_device { fail Refusal.other_disk }
      fail e
    }

    Outcome.copied
  })
}

// Returns the open folder that the copy goes into, and its name there.
fn open_destination(basket: Basket, piece: Item, route: Route) -> (io.Folder, Name) {
  destination = route.destination(piece)
  if basket.location.covers(destination) { fail Refusal.into_basket }
  (folder, name) = destination.split() else fail Refusal.taken
  parent = places.open_folder(folder) catch io.Error { reason: :missing | :not_folder, .. } {
    fail Refusal.no_folder
  }

  if parent.exists(name) { fail Refusal.taken }
  if file_details.metadata_of(parent).device != file_details.metadata_of(basket.items).device {
    fail Refusal.other_disk
  }

  if not restore.may_enter(piece, route, folder, parent) { fail Refusal.not_their_folder }
  (parent, name)
}

// Returns what stands in the way. The copy is whole if there's nothing.
fn fill(draft: Stage, entry: Entry, copied: Branch) -> List<Problem> {
  copied.walk(entry, met => {
    if not copied.is_on_the_way(met) { draft.add_file(open_original(met)) }
  })
}

fn open_original(met: WalkEntry) -> io.File {
  if met.event is not :found(:file) { fail file_trees.error_at(met, :not_file) }
  file_trees.open_entry(met) else fail file_trees.error_at(met, :missing)
}
