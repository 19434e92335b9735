// Commands that run at the same time, or are cut off.
import io
import tasks
import server/scenarios {
  CommandResult, main_host, power_loss, read_file, run_command, wait, write_file,
}
import ./pausing { at_each_operation, interleave, overlap }
import ./scene {
  entry_names, found_rows, metadata, on_disk, record_of, rows, throw_away, tree, with_basket,
}

const homework: [(Str, [u8])] = [("hw/essay", "1"), ("hw/art/cat", "2"), ("hw/art/dog", "3")]
const whole: List<Text> = ["hw/art/cat=2", "hw/art/dog=3", "hw/essay=1"]

// More than the file operations of any command below.
const operation_count = 130

// The contents of every file that's still in the basket, other than its own records.
fn left_in_basket() -> List<Text> {
  tree("/basket/items").filter(file => file.contains("/item") or file.contains("/doomed"))
}

test "an item that's restored and purged at once comes back whole, or is reported lost"
    with scenarios {
  with_basket(homework, () => {
    _ = throw_away("hw --grace 0s")
    wait(1s)
    (restore, purge) = overlap(operation_count, "restore hw", "purge --all")
    expect purge.exit_code == 0 and left_in_basket().is_empty()
    if restore.exit_code == 0 {
      expect tree(".") == whole and rows(purge).is_empty()
      expect rows(run_command("list --history")) == ["restored /here/hw/"]
    } else {
      expect tree(".").is_empty()
      for result in [restore, purge, run_command("list --history")] {
        expect rows(result) == ["purged /here/hw/"]
      }
    }
  })
}

test "of two restores of one item, exactly one gets it" with scenarios {
  with_basket(homework, () => {
    id = throw_away("hw")
    (first, second) =
      interleave(operation_count, "restore-item {id} --to a", "restore-item {id} --to b")
    expect first.exit_code + second.exit_code == 1
    winner = if first.exit_code == 0 { "a" } else { "b" }
    expect tree(".") == whole.map(file => file.replace("hw/", "{winner}/"))
  })
}

test "two purgers report an item once between them" with scenarios {
  with_basket(homework, () => {
    _ = throw_away("hw --grace 0s")
    wait(1s)
    (first, second) = interleave(operation_count, "purge --all", "purge --all --forget-after 0s")
    expect first.exit_code == 0 and second.exit_code == 0
    expect rows(first) + rows(second) == ["purged /here/hw/"]
    expect left_in_basket().is_empty()
  })
}

test "identical names that are thrown away at once keep their own origins" with scenarios {
  with_basket([("ann/essay", "Ann's"), ("bo/essay", "Bo's")], () => {
    (first, second) = interleave(operation_count, "put ann/essay", "put bo/essay")
    expect run_command("restore-item {first.stdout.cut('\t').0}").exit_code == 0
    expect tree(".") == ["ann/essay=Ann's"]
    expect run_command("restore-item {second.stdout.cut('\t').0}").exit_code == 0
    expect tree(".") == ["ann/essay=Ann's", "bo/essay=Bo's"]
  })
}

test "of two puts of one file, exactly one gets it" with scenarios {
  with_basket(homework, () => {
    (first, second) = interleave(operation_count, "put hw", "put hw")
    expect first.exit_code + second.exit_code == 1 and entry_names().size == 1
    expect run_command("restore hw").exit_code == 0 and tree(".") == whole
  })
}

test "a folder and its piece that are thrown away at once are rebuilt together" with scenarios {
  with_basket(homework, () => {
    _ = overlap(operation_count, "put hw", "put hw/art")
    expect run_command("restore hw --at 2027-03-01").exit_code == 0
    expect tree(".") == whole
  })
}

test "the purger leaves alone an item that's on its way in" with scenarios {
  with_basket(homework, () => {
    (put, purge) = interleave(operation_count, "put hw", "purge --all --forget-after 0s")
    expect put.exit_code == 0 and purge == CommandResult { stdout: "freed 0 B\n" }
    expect run_command("restore hw").exit_code == 0 and tree(".") == whole
  })
}

test "a put that's stalled for hours never loses its file to the purger" with scenarios {
  with_basket(homework, () => {
    (put, _) = at_each_operation(
      operation_count,
      () => run_command("put hw"),
      _ => {
        wait(2h)
        begun = tree("/basket/items")
        _ = run_command("purge --all --forget-after 0s")

        // A put that has written anything holds its lock. Without one, its item could arrive just
        // as the purger removes the entry.
        expect tree("/basket/items") == begun
      },
      timeout: 3h,
    )

    if put.exit_code == 0 { expect run_command("restore hw").exit_code == 0 }
    expect tree(".") == whole
  })
}

test "among a cleanup, two restores and a purger, each piece is back or is reported lost"
    with scenarios {
  with_basket(homework, () => {
    write_file("other/essay", "4")
    _ = throw_away("hw/art/cat hw/essay hw --grace 0s")
    wait(1s)
    restore = "restore hw --at 2027-03-01"
    commands: List<Text> = [restore, restore, "purge --all", "put other/essay"]
    results = simulate(only: [], () => tasks.map(commands, command => run_command(command)))
    lost = rows(results[2])
    for (piece, file, contents) in [
      ("art/cat", "art/cat", "2"),
      ("essay", "essay", "1"),
      ("", "art/dog", "3"),
    ] {
      expect read_file("hw/{file}")
        == if lost.has("purged /here/hw/{piece}") { none } else { Text(contents) }
    }

    expect rows(run_command("list")) == ["kept /here/other/essay"]
  })
}

test "whatever fails during a put, the folder is whole, in its place or in the basket"
    with scenarios {
  with_basket(homework, () => {
    result = simulate(() => run_command("put hw"))
    if result.exit_code == 0 {
      power_loss()
      expect tree(".").is_empty()
    }

    if tree(".").is_empty() { expect run_command("restore hw").exit_code == 0 }
    expect tree(".") == whole
    expect run_command("list") == CommandResult {}
  })
}

test "whatever fails during a rebuild, running it again finishes it" with scenarios {
  with_basket(homework, () => {
    _ = throw_away("hw/art/cat hw/essay hw")
    result = simulate(() => run_command("restore hw --at 2027-03-01"))
    if result.exit_code == 0 {
      power_loss()
    } else {
      expect run_command("restore hw --at 2027-03-01").exit_code == 0
    }

    expect tree(".") == whole and left_in_basket().is_empty()
  })
}

test "whatever fails during a purge, the item is whole or lost, and the next purge finishes"
    with scenarios {
  with_basket(homework, () => {
    _ = throw_away("hw --grace 0s")
    wait(1s)
    purge = simulate(() => run_command("purge --all"))
    power_loss()
    restore = run_command("restore hw")
    if not rows(purge).is_empty() { expect restore.exit_code == 1 }
    if restore.exit_code == 0 {
      expect tree(".") == whole
    } else {
      expect tree(".").is_empty() and rows(restore) == ["purged /here/hw/"]
    }

    expect run_command("purge --free 0").exit_code == 0 and left_in_basket().is_empty()
  })
}

test "whatever cuts a purge off, each loss is reported by that purge or the next" with scenarios {
  with_basket(homework, () => {
    _ = throw_away("hw/essay hw/art --grace 0s")
    wait(1s)
    first = simulate(() => run_command("purge --all"))
    second = run_command("purge --all")
    expect Set.of(rows(first) + rows(second))
      == Set.of([Text("purged /here/hw/essay"), "purged /here/hw/art/"])
  })
}

test "whichever change fails, a purge that names a lost piece names its folder too" with scenarios {
  with_basket(homework, () => {
    _ = throw_away("hw/{each("essay", "art")} --grace 0s")
    _ = throw_away("hw")
    wait(1s)
    change = each(0..=20)
    main_host().edit_disk(disk => { disk.failing_changes = [change] })
    result = run_command("purge --all")
    if change == 20 { expect result.exit_code == 0 }  // So no change was left out.
    named = rows(result)
    expect named.any(row => row.starts_with("purged")) == named.has("incomplete /here/hw/")
  })
}

// There a rename that mustn't replace anything is a hard link and then a removal.
test "on a disk like NFS too, a purge that's cut off is finished by the next" with scenarios {
  with_basket(homework, () => {
    main_host().edit_disk(disk => { disk.supports_new_renames = false })
    piece = each("hw/essay", "hw/art/")
    _ = throw_away("{piece} --grace 0s")
    wait(48h)  // So the grace period is over even if the simulation sets the clock back.
    first = simulate(() => run_command("purge --all"))
    power_loss()
    second = run_command("purge --all")
    expect second.exit_code == 0 and left_in_basket().is_empty()
    expect Set.of(rows(first) + rows(second)).keys() == ["purged /here/{piece}"]
  })
}

test "an item that leaves during a find has all of its rows or none, and is no error"
    with scenarios {
  with_basket(homework, () => {
    write_file("notes", "")
    _ = throw_away("hw --grace 0s")
    _ = throw_away("notes")
    wait(1s)
    (command, status) = each(("purge --all", "purged"), ("restore hw", "restored"))
    (find, other) = interleave(operation_count, "find --history", command)
    expect find.exit_code == 0 and find.stderr == "" and other.exit_code == 0
    everything = ["hw/", "hw/art/", "hw/art/cat", "hw/art/dog", "hw/essay", "notes"]
    expect found_rows(find) == everything.map(path => "kept /here/{path}")
      or found_rows(find) == ["{status} /here/hw/", "kept /here/notes"]
  })
}

test "a file that's replaced during a put is described as the one that was moved" with scenarios {
  with_basket([("essay", "short"), ("next", "long".repeat(4096))], () => {
    (id, swapped) = at_each_operation(
      60,
      () => throw_away("essay"),
      _ => on_disk(() => io.rename("next", "essay")),
    )

    moved = metadata("/basket/items/{id}/item") else panic("nothing was moved")
    expect record_of(id).traits.inode == moved.inode
    expect record_of(id).traits.bytes == moved.blocks * 512
  })
}

test "a file that's saved during a restore is never overwritten" with scenarios {
  with_basket([("essay", "old")], () => {
    id = throw_away("essay")
    (result, saved) =
      at_each_operation(60, () => run_command("restore-item {id}"), _ => write_file("essay", "new"))

    expect read_file("essay") == if saved is none { "old" } else { "new" }
    expect (result.exit_code == 1) == (read_file("/basket/items/{id}/item") == "old")
  })
}
