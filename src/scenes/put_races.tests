// Puts that are cut off, or that run beside other commands.
import io
import server/scenarios { CommandResult, power_loss, run_command, wait }
import ./pausing { at_each_operation, interleave, overlap }
import ./scene {
  art_homework, art_homework_files, entry_names, metadata, on_disk, record_of, throw_away, tree,
  with_basket,
}

// More than the file operations of any command below.
const operation_count = 130

test "a file that's replaced during a put is described as the one that was moved" with scenarios {
  with_basket([("essay", "short"), ("next", "long".repeat(4096))], () => {
    (id, swapped) = at_each_operation(
      60,
      () => throw_away("essay"),
      _ => on_disk(() => io.rename("next", "essay")),
    )

    moved = metadata("/basket/items/{id}/item") else panic("nothing was moved")
    expect record_of(id).traits.inode == moved.inode
    expect record_of(id).traits.bytes == moved.blocks * 512
  })
}

test "identical names that are thrown away at once keep their own origins" with scenarios {
  with_basket([("ann/essay", "Ann's"), ("bo/essay", "Bo's")], () => {
    (first, second) = interleave(operation_count, "put ann/essay", "put bo/essay")
    expect run_command("restore-item {first.stdout.cut('\t').0}").exit_code == 0
    expect tree(".") == ["ann/essay=Ann's"]
    expect run_command("restore-item {second.stdout.cut('\t').0}").exit_code == 0
    expect tree(".") == ["ann/essay=Ann's", "bo/essay=Bo's"]
  })
}

test "of two puts of one file, exactly one gets it" with scenarios {
  with_basket(art_homework, () => {
    (first, second) = interleave(operation_count, "put hw", "put hw")
    expect first.exit_code + second.exit_code == 1 and entry_names().size == 1
    expect run_command("restore hw").exit_code == 0 and tree(".") == art_homework_files
  })
}

test "a folder and its piece that are thrown away at once are rebuilt together" with scenarios {
  with_basket(art_homework, () => {
    _ = overlap(operation_count, "put hw", "put hw/art")
    expect run_command("restore hw --at 2027-03-01").exit_code == 0
    expect tree(".") == art_homework_files
  })
}

test "the purger leaves alone an item that's on its way in" with scenarios {
  with_basket(art_homework, () => {
    (put, purge) = interleave(operation_count, "put hw", "purge --all --forget-after 0s")
    expect put.exit_code == 0 and purge == CommandResult { stdout: "freed 0 B\n" }
    expect run_command("restore hw").exit_code == 0 and tree(".") == art_homework_files
  })
}

test "a put that's stalled for hours never loses its file to the purger" with scenarios {
  with_basket(art_homework, () => {
    (put, _) = at_each_operation(
      operation_count,
      () => run_command("put hw"),
      _ => {
        wait(2h)
        begun = tree("/basket/items")
        _ = run_command("purge --all --forget-after 0s")

        // A put that has written anything holds its lock. Without one, its item could arrive just
        // as the purger removes the entry.
        expect tree("/basket/items") == begun
      },
      timeout: 3h,
    )

    if put.exit_code == 0 { expect run_command("restore hw").exit_code == 0 }
    expect tree(".") == art_homework_files
  })
}

test "whatever fails during a put, the folder is whole, in its place or in the basket"
    with scenarios {
  with_basket(art_homework, () => {
    result = simulate(() => run_command("put hw"))
    if result.exit_code == 0 {
      power_loss()
      expect tree(".").is_empty()
    }

    if tree(".").is_empty() { expect run_command("restore hw").exit_code == 0 }
    expect tree(".") == art_homework_files
    expect run_command("list") == CommandResult {}
  })
}
