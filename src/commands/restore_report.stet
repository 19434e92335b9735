// What a rebuild says about the pieces that it hasn't brought back.
part of commands

// Pieces don't follow a folder that's renamed, so the user has to be told of them.
fn Run.name_left_behind(edit self, job: Rebuild, way: Route) {
  outsiders = renames.outsiders(job.items, job.target(), job.at)
  var folders = renames.recorded_folders(job.plan.pieces, job.target())
  folders.extend(@folders_inside(job.plan.pieces, way, renames.dated_inodes(outsiders)))
  for found in renames.thrown_out_of(outsiders, folders) {
    if found.state.is_lost() {
      @name_as_lost(found)
    } else {
      @print(found, "left out: its folder was renamed")
      @complain("item {found.id} went before its folder was renamed. Use restore-item with --to")
    }
  }
}

// No record says which folders were moved into a piece, so this looks in those that have come back.
fn Run.folders_inside(edit self, pieces: [Item], way: Route, inodes: Set<Int>) -> List<Identity> {
  var folders = List<Identity>(), searched = Set<Location>()
  if inodes.is_empty() { return folders }
  for piece in pieces {
    origin = piece.record.origin
    if not piece.record.traits.is_folder or searched.has(origin) { continue }
    if origin.parents().any(folder => searched.has(folder)) { continue }
    {
      (parent, name) = restore.find_at_destination(piece, way) else continue
      searched.add(origin)
      folders.append(inspect.folders_below(parent, name, inodes))
    } catch e {
      @complain("can't look for renamed folders in item {piece.id}: {e}")
    }
  }

  folders
}

// These weren't in the folder at the chosen time, so they don't change the exit code.
fn Run.name_left_out(self, plan: Plan) {
  for piece in plan.came_later { @print(piece, "not there yet") }
  if plan.gone_before + plan.came_later.size > 0 {
    Console.print(
      "left out: {plan.gone_before} thrown away before then, {plan.came_later.size} not there yet"
    )
  }
}

// Names the purged folders that may have had the target, or a newer one, and says so if the rebuild
// had no piece at all.
fn Run.name_what_may_be_lost(edit self, job: Rebuild, is_time_chosen: Bool) {
  target = display.path(job.target())
  for lost in job.plan.wrappers {
    @complain(
      "{display.path(lost.record.origin)} has been purged, with whatever it had of {target}"
    )
  }

  last_put = job.plan.pieces.map(piece => piece.record.discarded).max()
    else return @complain("nothing that was in {target} at that time is in the basket")
  if not is_time_chosen { @warn_of_newer(job.subject.pieces, job.target(), last_put) }
}
