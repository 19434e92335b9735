// Walks the part of a held item that was at one path. It follows no link, and enters no other disk.
import file_details
import file_trees { WalkEntry }
import io
import system
import ./basket { Entry }
import ./location { Location }

pub type Branch {
  origin: List<u8>,
  way: List<List<u8>>,  // the names that lead from the item's entry to the top of the branch
}

// Something that can't be read or copied, under the path that it had.
pub data Problem { path: List<u8>, reason: Text }

pub table Obstacle | message: Str {
  other_disk       | "another disk is mounted there"
  special          | "it's a pipe, a socket or a device"
  not_the_patrons  | "the patron who threw it away may not be able to read it"
}

pub fn Branch.new(origin: Location, top: Location) -> Branch {
  require origin.covers(top)

  names = top.names[origin.depth()..].map(name => system.raw_name_bytes(name))
  Branch { origin: origin.raw_bytes(), way: [copy basket.item_name.bytes] + names }
}

// Returns true for a folder between the item's entry and the top of the branch.
pub fn Branch.is_on_the_way(self, met: WalkEntry) -> Bool { met.depth < @way.size }

pub fn Branch.is_top(self, met: WalkEntry) -> Bool { met.depth == @way.size }

pub fn is_item(met: WalkEntry) -> Bool { met.depth == 1 }

pub fn Branch.former_path(self, met: WalkEntry) -> List<u8> {
  concat([@origin, met.relative_path[basket.item_name.size..]])
}

// Returns the way down from the top of the branch, such as /art/cat.
pub fn Branch.below_top(self, met: WalkEntry) -> [u8] {
  met.relative_path[@way.sum(name => name.size + 1) - 1..]
}

// Calls `visit` for each folder on the way to the branch, and then for everything in it. Each
// folder is visited again as it's left. Returns the parts that `visit` or the walk couldn't read.
pub fn Branch.walk(
  self,
  entry: Entry,
  visit: fn(WalkEntry) fails io.Error | Obstacle,
) -> List<Problem> {
  device = file_details.metadata_of(entry.folder).device
  var problems = List<Problem>()
  file_trees.walk_in(entry.folder, met => {
    if met.depth == 0 and met.event is :failed(reason) { fail reason }
    if met.depth <= @way.size and met.name != @way[met.depth - 1] { return :skip }
    if @is_on_the_way(met) and met.event is :found(kind) and kind is not :folder { return :skip }
    {
      check_readable(met, device)
      visit(met)
    } catch e {
      reason: Text = match e {
        io.Error(failure) => "{failure.reason}"
        Obstacle(obstacle) => obstacle.message
      }

      problems.push(Problem { path: @former_path(met), reason })
      return :skip
    }

    :enter
  })

  problems
}

fn check_readable(met: WalkEntry, device: Int) {
  if met.event is :failed(reason) { fail file_trees.error_at(met, reason) }
  if met.event is :found(:folder) and file_trees.metadata_of(met)?.device != device {
    fail Obstacle.other_disk
  }
}
