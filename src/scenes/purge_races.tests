// Purges that are cut off, or that run beside each other.
import server/scenarios { main_host, power_loss, run_command, wait }
import ./pausing { interleave }
import ./scene {
  art_homework, art_homework_files, left_in_basket, rows, throw_away, tree, with_basket,
}

// More than the file operations of any command below.
const operation_count = 130

test "two purgers report an item once between them" with scenarios {
  with_basket(art_homework, () => {
    _ = throw_away("hw --grace 0s")
    wait(1s)
    (first, second) = interleave(operation_count, "purge --all", "purge --all --forget-after 0s")
    expect first.exit_code == 0 and second.exit_code == 0
    expect rows(first) + rows(second) == ["purged /here/hw/"]
    expect left_in_basket().is_empty()
  })
}

test "whatever fails during a purge, the item is whole or lost, and the next purge finishes"
    with scenarios {
  with_basket(art_homework, () => {
    _ = throw_away("hw --grace 0s")
    wait(1s)
    purge = simulate(() => run_command("purge --all"))
    power_loss()
    restore = run_command("restore hw")
    if not rows(purge).is_empty() { expect restore.exit_code == 1 }
    if restore.exit_code == 0 {
      expect tree(".") == art_homework_files
    } else {
      expect tree(".").is_empty() and rows(restore) == ["purged /here/hw/"]
    }

    expect run_command("purge --free 0").exit_code == 0 and left_in_basket().is_empty()
  })
}

test "whatever cuts a purge off, each loss is reported by that purge or the next" with scenarios {
  with_basket(art_homework, () => {
    _ = throw_away("hw/essay hw/art --grace 0s")
    wait(1s)
    first = simulate(() => run_command("purge --all"))
    second = run_command("purge --all")
    expect Set.of(rows(first) + rows(second))
      == Set.of([Text("purged /here/hw/essay"), "purged /here/hw/art/"])
  })
}

test "whichever change fails, a purge that names a lost piece names its folder too" with scenarios {
  with_basket(art_homework, () => {
    _ = throw_away("hw/{each("essay", "art")} --grace 0s")
    _ = throw_away("hw")
    wait(1s)
    change = each(0..=20)
    main_host().edit_disk(disk => { disk.failing_changes = [change] })
    result = run_command("purge --all")
    if change == 20 { expect result.exit_code == 0 }  // So no change was left out.
    named = rows(result)
    expect named.any(row => row.starts_with("purged")) == named.has("incomplete /here/hw/")
  })
}

// There a rename that mustn't replace anything is a hard link and then a removal.
test "on a disk like NFS too, a purge that's cut off is finished by the next" with scenarios {
  with_basket(art_homework, () => {
    main_host().edit_disk(disk => { disk.supports_new_renames = false })
    piece = each("hw/essay", "hw/art/")
    _ = throw_away("{piece} --grace 0s")
    wait(48h)  // So the grace period is over even if the simulation sets the clock back.
    first = simulate(() => run_command("purge --all"))
    power_loss()
    second = run_command("purge --all")
    expect second.exit_code == 0 and left_in_basket().is_empty()
    expect Set.of(rows(first) + rows(second)).keys() == ["purged /here/{piece}"]
  })
}
