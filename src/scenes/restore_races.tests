// Restores that are cut off, or that run beside other commands.
import tasks
import server/scenarios { power_loss, read_file, run_command, wait, write_file }
import ./pausing { at_each_operation, interleave, overlap }
import ./scene {
  art_homework, art_homework_files, left_in_basket, rows, throw_away, tree, with_basket,
}

// More than the file operations of any command below.
const operation_count = 130

test "an item that's restored and purged at once comes back whole, or is reported lost"
    with scenarios {
  with_basket(art_homework, () => {
    _ = throw_away("hw --grace 0s")
    wait(1s)
    (restore, purge) = overlap(operation_count, "restore hw", "purge --all")
    expect purge.exit_code == 0 and left_in_basket().is_empty()
    if restore.exit_code == 0 {
      expect tree(".") == art_homework_files and rows(purge).is_empty()
      expect rows(run_command("list --history")) == ["restored /here/hw/"]
    } else {
      expect tree(".").is_empty()
      for result in [restore, purge, run_command("list --history")] {
        expect rows(result) == ["purged /here/hw/"]
      }
    }
  })
}

test "of two restores of one item, exactly one gets it" with scenarios {
  with_basket(art_homework, () => {
    id = throw_away("hw")
    (first, second) =
      interleave(operation_count, "restore-item {id} --to a", "restore-item {id} --to b")
    expect first.exit_code + second.exit_code == 1
    winner = if first.exit_code == 0 { "a" } else { "b" }
    expect tree(".") == art_homework_files.map(file => file.replace("hw/", "{winner}/"))
  })
}

test "a file that's saved during a restore is never overwritten" with scenarios {
  with_basket([("essay", "old")], () => {
    id = throw_away("essay")
    (result, saved) =
      at_each_operation(60, () => run_command("restore-item {id}"), _ => write_file("essay", "new"))

    expect read_file("essay") == if saved is none { "old" } else { "new" }
    expect (result.exit_code == 1) == (read_file("/basket/items/{id}/item") == "old")
  })
}

test "among a cleanup, two restores and a purger, each piece is back or is reported lost"
    with scenarios {
  with_basket(art_homework, () => {
    write_file("other/essay", "4")
    _ = throw_away("hw/art/cat hw/essay hw --grace 0s")
    wait(1s)
    restore = "restore hw --at 2027-03-01"
    commands: List<Text> = [restore, restore, "purge --all", "put other/essay"]
    results = simulate(only: [], () => tasks.map(commands, command => run_command(command)))
    lost = rows(results[2])
    for (piece, file, contents) in [
      ("art/cat", "art/cat", "2"),
      ("essay", "essay", "1"),
      ("", "art/dog", "3"),
    ] {
      expect read_file("hw/{file}")
        == if lost.has("purged /here/hw/{piece}") { none } else { Text(contents) }
    }

    expect rows(run_command("list")) == ["kept /here/other/essay"]
  })
}

test "whatever fails during a rebuild, running it again finishes it" with scenarios {
  with_basket(art_homework, () => {
    _ = throw_away("hw/art/cat hw/essay hw")
    result = simulate(() => run_command("restore hw --at 2027-03-01"))
    if result.exit_code == 0 {
      power_loss()
    } else {
      expect run_command("restore hw --at 2027-03-01").exit_code == 0
    }

    expect tree(".") == art_homework_files and left_in_basket().is_empty()
  })
}
