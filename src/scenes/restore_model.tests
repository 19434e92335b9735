// Plays the model's histories through the real commands, and compares what ends up on the disk.
import file_details
import io
import system
import server/scenarios { CommandResult, run_command, wait }
import ../history { Event, History, Spot }
import ./scene { ids_with, on_disk, throw_away, tree, with_dated_basket }

// The model's /hw is /hw on the machine too.
data Replay {
  past: History = History {},
  ids: List<Text> = [],      // one for each thing that the model has thrown away
  times: List<Moment> = [],  // one for each of its snapshots
}

fn grace(has_grace: Bool) -> Duration {
  if has_grace { 1h } else { 0s }
}

fn Replay.play(edit self, event: Event) {
  wait(2s)
  @times.push(Clock.now())
  wait(2s)
  before = copy @past
  _ = @past.apply(event)
  match event {
    :make(spot) => on_disk(() => {
      path = system.any_path(spot.path)
      io.make_folders(if spot.is_folder { path } else { path.parent() else "/" })
      if not spot.is_folder { io.save(path, "{@past.disk[spot.path].serial}") }
    })
    :delete(spot) => on_disk(() => io.remove_tree(system.any_path(spot.path)))
    :throw_away(spot, has_grace) => @ids.push(throw_away("{spot.path} --grace {grace(has_grace)}"))
    :restore(spot, is_newest) => {
      index = before.pick(spot, is_newest) else panic("nothing to restore")
      expect run_command("restore-item {@ids[index]}").exit_code == 0
    }
    :keep(spot, is_newest, has_grace) => {
      index = before.pick(spot, is_newest) else panic("nothing to keep")
      expect run_command("keep {@ids[index]} --grace {grace(has_grace)}").exit_code == 0
    }
    :purge => {
      result = run_command("purge --all")
      expect ids_in(result, "purged") == @ids_where(before, one => one.is_purgeable())
      expect ids_in(result, "incomplete")
        == @ids_where(before, one => before.would_be_incomplete(one))
    }
  }
}

fn Replay.ids_where(self, past: History, test: fn(history.Thrown) -> Bool) -> Set<Text> {
  var ids = Set<Text>()
  for index, one in past.thrown {
    if test(one) { _ = ids.add(@ids[index]) }
  }

  ids
}

// The ids in the rows whose status starts with that word.
fn ids_in(result: CommandResult, status: Str) -> Set<Text> {
  rows = result.stdout.lines().filter(line => line.contains("\t{status}"))
  Set.of(rows.map(line => Text(line.cut('\t').0)))
}

fn files_in(folder: Path) -> List<Text> {
  if on_disk(() => io.exists(folder)) { tree(folder) } else { [] }
}

fn History.files(self) -> List<Text> {
  var files = List<Text>()
  for path, file in @disk {
    if not file.is_folder { files.push("{path.trim_prefix("/hw/")}={file.serial}") }
  }

  files.sorted()
}

// Puts back each item that was really there then, from the top down. One whose name is taken stays
// in the basket, with all that's below it. Unless the user chose the place, so does one that would
// add to a folder that isn't its own.
fn History.rebuild(edit self, snapshot: Int, is_elsewhere: Bool) {
  var refused = List<Spot>()
  for spot in Spot.all {
    if refused.any(folder => history.is_within(spot.path, folder.path)) { continue }
    puts = @thrown.filter(one => one.spot == spot and @was_there(one, snapshot))
    held = puts.first_where(one => one.state is :held) else continue
    index = @thrown.find(held) else panic("it was never thrown away")
    nearest = spot.above.filter_map(path => copy @disk.get(path))
    is_strange = nearest.last() is some(folder) and not @is_home(folder, held.file)
    if (is_strange and not is_elsewhere) or not @restore(index, puts[0].above) {
      refused.push(spot)
    }
  }
}

const event_count = 18

test "a rebuild leaves on the disk the pieces that were there then, and names those that are lost"
    with scenarios {
  seed = each(0..48)
  snapshot = each(0..event_count)
  with_dated_basket([], () => {
    var replay = Replay {}
    for event in history.busy_events(seed, event_count) { replay.play(event) }
    expect files_in("/hw") == replay.past.files()

    is_elsewhere = seed % 3 != 0
    var expected = copy replay.past
    if is_elsewhere { expected.disk = Map() }
    expected.rebuild(snapshot, is_elsewhere)
    to = if is_elsewhere { "--to /found" } else { "" }
    result = run_command("restore /hw --at {replay.times[snapshot]} {to}")
    expect files_in(if is_elsewhere { "/found" } else { "/hw" }) == expected.files()
    if is_elsewhere { expect files_in("/hw") == replay.past.files() }
    expect ids_in(run_command("list"), "kept")
      == replay.ids_where(expected, one => one.state is :held)

    lost = replay.ids_where(expected, one => {
      one.state is :purged and expected.was_there(one, snapshot)
    })

    expect ids_in(result, "purged") == lost

    // Whatever is in the basket, and neither was there then nor had gone, is named oldest first.
    too_new = replay.ids_where(replay.past, one => {
      one.state is :held
        and one.time > history.snapshot_time(snapshot)
        and not replay.past.was_there(one, snapshot)
    })

    expect ids_with(result, "not there yet") == too_new.keys()

    // It only reports success if it had something to bring back, and all of that is now there,
    // or was at its origin already.
    wanted = expected.thrown.filter(one => expected.was_there(one, snapshot))
    is_whole = wanted.all(one => {
      [expected.disk, replay.past.disk].any(
        disk => disk.get(one.spot.path)?.serial == one.file.serial
      )
    })

    expect result.exit_code == if is_whole and not wanted.is_empty() { 0 } else { 1 }
  })
}

type Kind = file | folder | link_to_old_folder | broken_link

test "a file, a folder or a link belongs from when it was made, and no sooner" with scenarios {
  with_dated_basket([], () => {
    on_disk(() => io.make_folders("/hw"))
    wait(1h)
    before = Clock.now()
    wait(2s)
    kind = each(Kind.all)
    on_disk(() => match kind {
      :file => io.save("/hw/new", "")
      :folder => io.make_folders("/hw/new")
      :link_to_old_folder => file_details.make_symlink("/hw", "/hw/new")
      :broken_link => file_details.make_symlink("/nowhere", "/hw/new")
    })

    wait(2s)
    after = Clock.now()
    wait(1h)
    id = throw_away("/hw/new")
    expect ids_in(run_command("restore /hw --at {before}"), "restored").is_empty()
    expect ids_in(run_command("restore /hw --at {after}"), "restored").keys() == [id]
  })
}
