// Keeps that are cut off, or that run beside other commands.
import io
import tasks
import server/scenarios { CommandResult, power_loss, run_command, wait }
import ../item { Record }
import ./pausing { at_each_operation, overlap }
import ./scene {
  ann, give, metadata, on_disk, promises, record_of, rows, throw_away, tree, with_basket,
}

const homework: [(Str, [u8])] = [("hw/essay", "1"), ("hw/art/cat", "2")]
const whole: List<Text> = ["hw/art/cat=2", "hw/essay=1"]

// More than the file operations of any command below.
const operation_count = 100

// A command that waits for a paused one gets its turn after this long.
const timeout = 3s

// Puts the homework in session pc3, and lets its grace period end.
fn overdue_homework() -> Text {
  id = throw_away("hw --session pc3 --grace 0s")
  wait(1s)
  id
}

fn expect_whole_until(promised: Moment) {
  wait(promised - Clock.now() - 1s)
  expect run_command("purge --all") == CommandResult { stdout: "freed 0 B\n" }
  expect run_command("restore hw").exit_code == 0 and tree(".") == whole
}

test "an item that's kept and purged at once is safe until its new time, or is named as lost"
    with scenarios {
  with_basket(homework, () => {
    id = overdue_homework()
    (keep, purge) =
      overlap(operation_count, "keep {each(id[..], "--session pc3")}", "purge --all", timeout)
    expect purge.exit_code == 0
    if keep.exit_code == 0 {
      expect purge.stdout == "freed 0 B\n"
      expect_whole_until(promises(keep)[0].until)
    } else {
      expect keep.stdout == "" and keep.stderr.contains("{id} has been purged")
      expect rows(purge) == ["purged /here/hw/"]
      expect tree("/basket/items/{id}").map(file => Text(file.cut('=').0)) == ["purged.json"]
    }
  })
}

test "a keep doesn't wait for the purger to delete an item" with scenarios {
  with_basket(homework, () => {
    id = overdue_homework()
    _ = at_each_operation(
      operation_count,
      () => run_command("purge --all"),
      _ => {
        if not tree("/basket/items/{id}").any(file => file.starts_with("doomed")) { return }
        asked = Clock.now()
        expect run_command("keep {id}").stderr.contains("purged") and Clock.now() < asked + 1s
      },
    )
  })
}

test "of two keeps at once, both promises hold" with scenarios {
  with_basket(homework, () => {
    id = overdue_homework()
    (short, long) =
      overlap(operation_count, "keep {id} --grace 1h", "keep {id} --grace 30d", timeout)
    expect short.exit_code == 0 and long.exit_code == 0
    expect_whole_until(max(promises(short)[0].until, promises(long)[0].until))
  })
}

test "an item that's being kept never drops out of the list" with scenarios {
  with_basket(homework, () => {
    (keep, list) = overlap(operation_count, "keep {overdue_homework()}", "list", timeout)
    expect keep.exit_code == 0 and list.exit_code == 0 and rows(list) == ["kept /here/hw/"]
  })
}

test "a keep that meets a put promises nothing, or what the record has" with scenarios {
  with_basket(homework, () => {
    (put, keep) =
      overlap(operation_count, "put hw --session pc3 --grace 0s", "keep --session pc3", timeout)
    expect put.exit_code == 0
    if keep.exit_code == 0 { return expect_whole_until(promises(keep)[0].until) }
    expect keep.stdout == "" and keep.stderr.contains("nothing")
  })
}

test "an item that's kept and restored at once comes back whole" with scenarios {
  with_basket(homework, () => {
    id = overdue_homework()
    (keep, restore) = overlap(operation_count, "keep {id}", "restore hw", timeout)
    expect restore.exit_code == 0 and tree(".") == whole
    expect rows(run_command("list --history")) == ["restored /here/hw/"]
    if keep.exit_code == 0 {
      expect promises(keep)[0].until == record_of(id).keep_until
    } else {
      expect keep.stdout == "" and keep.stderr.contains("{id} has already been restored")
    }
  })
}

test "a keep that's overtaken by a restore doesn't change when that was" with scenarios {
  with_basket(homework, () => {
    id = throw_away("hw/essay")
    (_, seen_back) = at_each_operation(
      operation_count,
      () => run_command("keep {id}"),
      _ => {
        expect run_command("restore-item {id}").exit_code == 0
        wait(100ms)
        back = Clock.now()
        wait(1s)
        back
      },
      timeout,
    )

    // It was in its folder then, so a rebuild for that time has to have it.
    at = seen_back else return
    _ = throw_away("hw/essay")
    expect run_command("restore hw --at {at}").exit_code == 0 and tree(".") == whole
  })
}

test "a restore that was stalled during one keep still waits for the next" with scenarios {
  with_basket(homework, () => {
    id = throw_away("hw")
    record = "{id}/record.json"
    _ = at_each_operation(
      operation_count,
      () => { expect run_command("restore-item {id}").exit_code == 0 },
      _ => {
        if run_command("keep {id}").exit_code != 0 { return }

        // This stands for a second keep, which is still at work when the restore goes on.
        on_disk(() => {
          items = io.Folder.open_to_edit("/basket/items")
          locked = items.open(record)
          locked.lock()
          _ = tasks.sleep(2 * timeout)
          if not items.exists("{id}/item") { panic("it was restored during a keep") }
        })
      },
      timeout,
    )
  })
}

test "among two keeps, a restore and a purger, an item is only lost if nothing was promised"
    with scenarios {
  with_basket(homework, () => {
    id = overdue_homework()
    commands: List<Text> = ["keep {id}", "keep --session pc3", "restore hw", "purge --all"]
    results = simulate(only: [], () => tasks.map(commands, command => run_command(command)))
    if rows(results[3]).is_empty() {
      expect results[2].exit_code == 0 and tree(".") == whole
    } else {
      expect results[0].stdout == "" and results[1].stdout == "" and tree(".").is_empty()
    }
  })
}

test "whatever cut a purge off, an item that's still listed can be kept" with scenarios {
  with_basket(homework, () => {
    id = overdue_homework()
    _ = simulate(() => run_command("purge --all"))
    power_loss()
    is_listed = not rows(run_command("list")).is_empty()
    keep = run_command("keep {id}")
    if is_listed { return expect_whole_until(promises(keep)[0].until) }
    expect keep.stdout == "" and keep.stderr.contains("{id} has been purged")
  })
}

test "whatever fails during a keep, the item is whole, and what was printed lasts" with scenarios {
  with_basket(homework, () => {
    id = overdue_homework()
    record: Path = "/basket/items/{id}/record.json"
    give(record, ann)
    on_disk(() => io.sync(record))
    before = record_of(id)
    cut_off = simulate(() => run_command("keep {id} --grace 30d"))

    var printed = promises(cut_off)

    // This one may print a time that the first left behind, and hadn't made durable.
    if each(true, false) { printed += promises(run_command("keep {id} --grace 1h")) }
    power_loss()
    after = record_of(id)
    expect after == Record { ..before, keep_until: after.keep_until }
    expect after.keep_until >= before.keep_until and metadata(record)?.user == ann
    expect printed.all(promise => promise.until <= after.keep_until)
    if cut_off.exit_code == 0 { expect promises(cut_off).size == 1 }
    expect run_command("restore hw").exit_code == 0 and tree(".") == whole
  })
}
