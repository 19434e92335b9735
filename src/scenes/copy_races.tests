// Copies that are cut off, or that run beside other commands.
import file_details
import io
import sim
import tasks
import unix { FakeProcess, Process }
import server/scenarios { CommandResult, main_host, power_loss, run_command, wait, write_file }
import ./pausing { at_each_operation, interleave, overlap }
import ./scene {
  ann, bo, entry_names, give, inside_here, likeness, metadata, on_disk, rows, throw_away, tree,
  with_basket,
}

const homework: [(Str, [u8])] = [("hw/essay", "1"), ("hw/art/cat", "2")]

// More than the file operations of any command below.
const operation_count = 260

// The machine starts with a folder named data.
fn names_here() -> List<Text> {
  on_disk(() => io.list_names(".")).filter(name => name != "data")
}

test "a copy whose item is purged or restored meanwhile is whole or refused" with scenarios {
  with_basket(homework, () => {
    whole = likeness("hw")
    id = throw_away("hw --grace 0s")
    wait(1s)
    command = each("purge --all", "restore hw")
    (copied, other) = overlap(operation_count, "copy hw --to made", command)
    expect other.exit_code == 0 and rows(other).size == 1 and entry_names() == [id]
    if copied.exit_code == 0 {
      expect likeness("made") == whole
    } else {
      expect copied.exit_code == 1
        and copied.stderr.contains("nothing")
        and metadata("made") is none
    }

    is_named_as_purged = rows(copied) == ["purged /here/hw/"]
    expect is_named_as_purged == (copied.exit_code == 1 and command == "purge --all")
    if command == "restore hw" { expect likeness("hw") == whole }
  })
}

test "a purge that doesn't take its item never spoils a copy" with scenarios {
  with_basket(homework, () => {
    whole = likeness("hw")
    id = throw_away("hw")
    (copied, purge) = interleave(operation_count, "copy hw", "purge --all --forget-after 0s")
    expect copied.exit_code == 0 and purge == CommandResult { stdout: "freed 0 B\n" }
    expect likeness("hw") == whole and entry_names() == [id]
  })
}

test "of two copies to one name, exactly one gets it" with scenarios {
  with_basket(homework, () => {
    id = throw_away("hw")
    (first, second) =
      interleave(operation_count, "copy hw/essay --to made", "copy hw/art/cat --to made")
    expect first.exit_code + second.exit_code == 1 and entry_names() == [id]
    expect tree(".") == if first.exit_code == 0 { ["made=1"] } else { ["made=2"] }
    expect (first.stderr + second.stderr).contains("something has that name")
  })
}

test "a copy doesn't follow a folder that's thrown away while the copy is being made"
    with scenarios {
  with_basket([("hw/essay", "1"), ("desk/pen", "2")], () => {
    _ = throw_away("hw")
    (copied, during) = at_each_operation(
      operation_count,
      () => run_command("copy hw/essay --to desk/essay"),
      _ => {
        is_written =
          tree("/basket/items").any(file => file.ends_with("/copy=1")) or tree("desk").size == 2
        (throw_away("desk"), is_written)
      },
    )

    (desk, was_written) = during else return
    if not was_written { expect copied.exit_code == 1 }

    // If it's that close, the copy counts as having come first.
    expect tree("/basket/items/{desk}/item")
      == if copied.exit_code == 0 { ["essay=1", "pen=2"] } else { ["pen=2"] }
  })
}

test "among three copies, a restore and a purger, each copy is whole or refused" with scenarios {
  with_basket(homework, () => {
    whole = likeness("hw")
    id = throw_away("hw --grace 0s")
    wait(1s)
    commands: List<Text> = [
      "copy hw --to a", "copy hw --to b", "copy hw --to c", "restore hw", "purge --all",
    ]
    results = simulate(only: [], () => tasks.map(commands, command => run_command(command)))
    for index, name in ["a", "b", "c", "hw"] {
      if results[index].exit_code == 0 {
        expect likeness("./{name}") == whole
      } else {
        expect metadata("./{name}") is none
      }
    }

    expect results[4].exit_code == 0 and entry_names() == [id]
  })
}

test "whatever fails during a copy, it's whole or absent, and the next purge frees the rest"
    with scenarios {
  with_basket(homework, () => {
    path = each("hw", "hw/essay")
    whole = likeness(inside_here(path))
    id = throw_away("hw")
    before = likeness("/basket/items/{id}")
    result = simulate(() => run_command("copy {path} --to made"))
    power_loss()
    made = names_here()
    if result.exit_code == 0 or not made.is_empty() {
      expect made == ["made"] and likeness("made") == whole
    }

    expect run_command("purge --free 0").exit_code == 0 and entry_names() == [id]
    expect likeness("/basket/items/{id}") == before
  })
}

test "what a killed copy leaves is private and unlisted, and only a real purge frees it"
    with scenarios {
  with_basket(homework, () => {
    on_disk(() => file_details.chmod("hw/art", 0o555))
    whole = likeness("hw")
    id = throw_away("hw")
    listed = run_command("find --history")
    (_, killed) =
      at_each_operation(operation_count, () => run_command("copy hw"), caller => sim.kill(caller))

    if not names_here().is_empty() { expect names_here() == ["hw"] and likeness("hw") == whole }
    left = entry_names()
    for name in left { expect metadata("/basket/items/{name}")?.mode == 0o700 }
    expect run_command("find --history") == listed
    expect run_command("purge --all --dry-run").exit_code == 0 and entry_names() == left
    expect run_command("purge --all") == CommandResult { stdout: "freed 0 B\n" }
    expect entry_names() == [id]
  })
}

test "no item is purged for the room that a killed copy takes" with scenarios {
  with_basket(homework, () => {
    id = throw_away("hw --grace 0s")
    write_file("/basket/items/copy-0123456789abcdef/copy", "x".repeat(64 << 10))
    wait(1s)
    main_host().edit_disk(disk => { disk.free_bytes = 0 })
    expect run_command("purge --until-available 64K") == CommandResult { stdout: "freed 0 B\n" }
    expect entry_names() == [id]
  })
}

test "a purge frees no stage of another patron's, and follows no link that's named like one"
    with scenarios, Process = FakeProcess.new() {
  with_basket(homework, () => {
    (anns, bos, link) = ("copy-aaaaaaaaaaaaaaaa", "copy-bbbbbbbbbbbbbbbb", "copy-cccccccccccccccc")
    for (name, user) in [(anns, ann), (bos, bo)] {
      write_file("/basket/items/{name}/copy", "")
      give("/basket/items/{name}", user)
    }

    on_disk(() => file_details.make_symlink("/here/hw", "/basket/items/{link}"))
    Process.own_user = bo
    expect run_command("purge --all").exit_code == 0 and entry_names() == [anns, link]
    Process.own_user = 0
    expect run_command("purge --all").exit_code == 0 and entry_names() == [link]
    expect tree("hw").size == 2
  })
}
