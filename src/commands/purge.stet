// `purge`, which deletes items, and then forgets old records.
part of commands

// Finishes the purges that were cut off, and then follows the policy until the goal is met.
pub fn Run.purge(edit self, goal: Goal, is_dry_run: Bool) {
  claim if is_dry_run {
    basket.Entry.purge never called and stage.remove_if_abandoned never called
  }

  if not is_dry_run { @free_abandoned_copies() }
  var need = goal.need(@basket, is_dry_run)
  items = @contents().items
  unfinished = items.filter(found => found.state is :purging)
  queue = unfinished + policy.queue(items, sessions.ended(@basket.path), Clock.now())
  tally = @purge_until_met(queue, edit need, is_dry_run)
  for folder in purge.incomplete_folders(items, tally.lost) {
    @print(folder, "incomplete without those")
  }

  Console.print("{if is_dry_run { "would free" } else { "freed" }} {display.size(tally.freed)}")
  if tally.shortfall > 0 {
    @complain("{display.size(tally.shortfall)} short, since nothing else can be purged yet")
  }
}

// What a purge has done, or would do. The numbers are bytes.
data Tally { lost: List<Item> = [], freed: Int = 0, shortfall: Int = 0 }

fn Run.purge_until_met(edit self, queue: [Item], edit need: Need, is_dry_run: Bool) -> Tally {
  var tally = Tally {}
  for next in queue {
    if next.state is :held and @should_stop(edit need) { return tally }
    if is_dry_run {
      @print(next, "would be purged")
      tally.lost.push(next)
    } else if not @purge_item(next.id, edit tally.lost) {
      continue
    }

    // Only forged sizes can reach the limit, and they mustn't stop the purger.
    tally.freed = tally.freed.saturating_add(next.record.traits.bytes)
    need.reduce(next.record.traits.bytes)
  }

  tally.shortfall = need.shortfall(@basket) catch e {
    @complain_of_unknown_room(e)
    0
  }

  tally
}

// If the disk can't say, nothing more is purged.
fn Run.should_stop(edit self, edit need: Need) -> Bool {
  need.is_met(@basket) catch e {
    @complain_of_unknown_room(e)
    true
  }
}

fn Run.complain_of_unknown_room(edit self, failure: io.Error) {
  @complain("can't tell how much room there is: {failure}")
}

// This comes first, so that no item is purged for the room that these take.
fn Run.free_abandoned_copies(edit self) {
  var has_freed = false
  for name in stage.names(@basket) {
    was_removed = stage.remove_if_abandoned(@basket, name) catch e {
      @complain("can't remove the unfinished {name}: {e}")
      continue
    }

    if was_removed { has_freed = true }
  }

  if has_freed { @basket.settle() }
}

// Returns true if its space has been freed. It's added to `lost` even if it then can't be deleted.
fn Run.purge_item(edit self, id: Id, edit lost: List<Item>) -> Bool {
  // Nothing is deleted until the row that calls it purged has been sent out.
  claim before io.Folder.remove_tree(_, _, _) {
    last basket.Entry.read returned some(seen)
      and seen.id == id
      and last Run.report_loss(_, reported) returned _
      and reported == seen
  }

  was_freed = @basket.with_entry(id, entry => entry.purge(claimed => {
    @report_loss(claimed)
    lost.push(claimed)
  })) catch e {
    @complain("can't purge item {id}: {e}")
    return false
  }

  was_freed else false
}

// Output to a pipe or a file is buffered, and a kill would lose it after the item had gone. If it
// can't be written, as on a full disk, the purge goes on, and `list --history` still has the loss.
fn Run.report_loss(self, lost: Item) {
  claim Console.print(display.row(@local, lost, "purged")) called
  claim after Console.print(_) returned _ { Stdout.flush called }

  @print(lost, "purged")
  _ = Stdout.flush()
}

// Removes the records of what left the basket over `age` ago, since they take space too.
pub fn Run.forget(edit self, age: Duration) {
  cutoff = Clock.now() - age
  items = @basket.contents().items
  needed = folders.with_held_pieces(items)
  needed_homes = homes.of_held(items)
  for id in @basket.ids() {
    if needed.has(id) { continue }
    _ = @basket.with_entry(id, entry => @basket.forget(entry, cutoff, needed_homes)) catch e {
      @complain("can't forget item {id}: {e}")
    }
  }

  held = items.filter(found => found.state is :held)
  sessions.forget(@basket.path, cutoff, Set.of(held.filter_map(found => found.record.session)))
}
