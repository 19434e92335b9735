// A model of a small disk and its basket. It really goes through a history, and remembers what the
// disk held before each event, so it knows what belonged where without any of the program's rules.
import random
import ./item { Item, State }
import ./samples { sample, second }

pub table Spot | path: Str        | above: List<Text>  | is_folder: Bool {
  hw           | "/hw"            | []                 | true
  essay        | "/hw/essay"      | ["/hw"]            | false
  art          | "/hw/art"        | ["/hw"]            | true
  sketch       | "/hw/art/sketch" | ["/hw", "/hw/art"] | false
}

pub type Event =
  | make(Spot)
  | delete(Spot)  // without the basket
  | throw_away(Spot, has_grace: Bool)
  | restore(Spot, is_newest: Bool)  // the newest or the oldest item from there
  | keep(Spot, is_newest: Bool, has_grace: Bool)
  | purge  // everything that has no grace period

// Only the serial number really identifies a file, and the program never sees it.
pub data File { serial: Int, inode: Int, made: Int, is_folder: Bool }

pub type Files = Map<Text, File>

pub data Thrown {
  spot: Spot,
  file: File,
  above: List<File>,
  contents: Files,  // the file itself, and all that was below it
  time: Int,
  has_grace: Bool,
  state: State,
}

pub data History {
  disk: Files = Map(),
  thrown: List<Thrown> = [],
  snapshots: List<Files> = [],
  file_count: Int = 0,
  stand_ins: Map<Int, File> = Map(),  // by serial, the folder that each was made again for
}

// Snapshots are taken at even seconds, and events happen between them.
pub fn snapshot_time(snapshot: Int) -> Int { 2 * snapshot }

fn History.now(self) -> Int { snapshot_time(@snapshots.size) - 1 }

pub fn is_within(path: Str, folder: Str) -> Bool { "{path}/".starts_with("{folder}/") }

// Returns false if the event is impossible just now, and so changes nothing.
pub fn History.apply(edit self, event: Event) -> Bool {
  @snapshots.push(@disk)
  match event {
    :make(spot) => {
      if @disk.has(spot.path) { return false }
      @make_folders(spot)
      @make(spot.path, spot.is_folder)
    }
    :delete(spot) => {
      if not @disk.has(spot.path) { return false }
      @disk.retain((path, _) => not is_within(path, spot.path))
    }
    :throw_away(spot, has_grace) => {
      file = @disk.get(spot.path) else return false
      above = spot.above.map(path => @disk[path])
      var contents = @disk
      contents.retain((path, _) => is_within(path, spot.path))
      @thrown.push(Thrown { spot, file, above, contents, time: @now(), has_grace, state: :held })
      @disk.retain((path, _) => not is_within(path, spot.path))
    }
    :restore(spot, is_newest) => {
      index = @pick(spot, is_newest) else return false
      return @restore(index, copy @thrown[index].above)
    }
    :keep(spot, is_newest, has_grace) => {
      // It changes nothing else, and takes back no promise.
      index = @pick(spot, is_newest) else return false
      if has_grace { @thrown[index].has_grace = true }
    }
    :purge => {
      if not @thrown.any(one => one.is_purgeable()) { return false }
      for edit one in @thrown {
        if one.is_purgeable() { one.state = :purged }
      }
    }
  }

  true
}

pub fn Thrown.is_purgeable(self) -> Bool { @state is :held and not @has_grace }

pub fn History.pick(self, spot: Spot, is_newest: Bool) -> Int? {
  if is_newest {
    return @thrown.find_last_where(one => one.spot == spot and one.state is :held)
  }

  @thrown.find_where(one => one.spot == spot and one.state is :held)
}

// Returns true if that file was ever thrown out of this folder, or of one that it stands in for.
pub fn History.is_home(self, folder: File, file: File) -> Bool {
  original = @stand_ins.get(folder.serial) else folder
  @thrown.any(one => one.file == file and (one.above.has(folder) or one.above.has(original)))
}

// Returns false if the item's name is taken. Missing folders are made again for those in `above`.
pub fn History.restore(edit self, index: Int, above: [File]) -> Bool {
  one = copy @thrown[index]
  if @disk.has(one.spot.path) { return false }
  for depth, path in one.spot.above {
    if @disk.has(path) { continue }
    @make(path, true)
    @stand_ins[@disk[path].serial] = above[depth]
  }

  for path, file in one.contents { @disk[path] = file }
  @thrown[index].state = :restored(second(@now()))
  true
}

fn History.make_folders(edit self, spot: Spot) {
  for path in spot.above {
    if not @disk.has(path) { @make(path, true) }
  }
}

// As on ext4, a new file gets the first inode that's free.
fn History.make(edit self, path: Str, is_folder: Bool) {
  held = @thrown.filter(one => one.state is :held).flat_map(one => one.contents.values())
  in_use = (@disk.values() + held).map(file => file.inode)
  var inode = 1
  while in_use.has(inode) { inode += 1 }
  @file_count += 1
  @disk[path] = File { serial: @file_count, inode, made: @now(), is_folder }
}

// Returns true if that very file was at its origin then, and hadn't yet become this item.
pub fn History.was_there(self, one: Thrown, snapshot: Int) -> Bool {
  @snapshots[snapshot].get(one.spot.path)?.serial == one.file.serial
    and one.time > snapshot_time(snapshot)
}

pub fn History.was_in_basket(self, file: File, snapshot: Int) -> Bool {
  time = snapshot_time(snapshot)
  @thrown.any(one => {
    one.time < time
      and one.contents.values().has(file)
      and not (one.state is :restored(back) and back < second(time))
  })
}

// Returns true if this folder stays in the basket, while a purge takes a file that was ever thrown
// out of it.
pub fn History.would_be_incomplete(self, folder: Thrown) -> Bool {
  lost = @thrown.filter(one => one.is_purgeable()).map(one => one.file)
  folder.state is :held
    and folder.has_grace
    and @thrown.any(one => lost.has(one.file) and one.above.has(folder.file))
}

// What the basket's records say, on a disk that does or doesn't keep creation times.
pub fn History.items(self, knows_creation: Bool) -> List<Item> {
  @thrown.map(one => {
    var item = sample(one.spot.path, (one.above + [one.file]).map(file => file.inode), one.time)
    item.state = one.state
    item.record.traits.is_folder = one.file.is_folder
    if knows_creation {
      item.record.traits.created = second(one.file.made)
      for depth, folder in one.above { item.record.parents[depth].created = second(folder.made) }
    }

    item
  })
}

// Most generated events are impossible, so their histories are short. All of these happen, and
// most are puts and restores, so that the same file goes round several times.
pub fn busy_events(seed: Int, count: Int) -> List<Event> {
  var rng = random.new(seed), history = History {}, events = List<Event>()
  while events.size < count {
    spot = Spot.all[rng.below(Spot.all.size)]
    event: Event = match rng.below(18) {
      0..=2 => :make(spot)
      3 => :delete(spot)
      4..=8 => :throw_away(spot, rng.below(2) == 0)
      9..=14 => :restore(spot, rng.below(2) == 0)
      15 | 16 => :keep(spot, rng.below(2) == 0, rng.below(2) == 0)
      else => :purge
    }

    var next = history
    if not next.apply(event) { continue }
    history = next
    events.push(event)
  }

  events
}
