// A rebuild adds its pieces only to their own folders, or to stand-ins that a restore made for
// those. Anything else that has such a folder's name is a newcomer.
import file_details
import io
import server/scenarios { power_loss, run_command, wait, write_file }
import ./pausing { at_each_operation }
import ./scene {
  bo, entry_names, give, ids_with, inside_here, likeness, metadata, on_disk, pause, purge, rows,
  succeed, throw_away, tree, with_basket, with_dated_basket,
}

const homework: [(Str, [u8])] = [("hw/essay", "1"), ("hw/art/cat", "2"), ("hw/notes", "3")]

const home: [(Str, [u8])] = [("home/hw/art/cat", "cat"), ("old/other", "")]

// More than the file operations of the rebuilds below.
const operation_count = 300

// How a folder leaves its place.
type Going =
  | removed
  | renamed
  | purged
  | purged_inside_another
  | held_under_another_name
  | restored_elsewhere
  | restored_and_then_removed

fn send_away(folder: Str, going: Going) {
  place = inside_here(folder)
  match going {
    :removed => on_disk(() => io.remove_tree(place))
    :renamed => on_disk(() => io.rename(place, "old/moved"))
    :purged => purge(folder)
    :purged_inside_another => {
      send_away(folder, :renamed)
      purge("old")
    }
    :held_under_another_name => {
      send_away(folder, :renamed)
      _ = throw_away("old/moved")
    }
    :restored_elsewhere => succeed("restore-item {throw_away(folder)} --to old/moved")
    :restored_and_then_removed => {
      succeed("restore-item {throw_away(folder)}")
      send_away(folder, :removed)
    }
  }
}

// What Bo then has at its path. In the last case, a restore made it in place of his own.
type Newcomer = empty_folder | same_layout | closed_folder | file | link | made_again

// Whichever folder above a cat this is in place of, it has the rest of the way.
fn make_same_layout(top: Path) {
  io.make_folders("{top}/art")
  io.make_folders("{top}/hw/art")
}

fn move_in(folder: Str, newcomer: Newcomer) {
  place = inside_here(folder)
  match newcomer {
    :empty_folder => on_disk(() => io.make_folders(place))
    :same_layout => on_disk(() => make_same_layout(place))
    :closed_folder => on_disk(() => file_details.make_folder(place, 0))
    :file => write_file(folder, "Bo's")
    :link => on_disk(() => {
      make_same_layout("elsewhere")
      file_details.make_symlink("/here/elsewhere", place)
    })
    :made_again => {
      on_disk(() => {
        io.make_folders(place)
        io.save("{place}/dog", "Bo's")
      })

      dog = throw_away("{folder}/dog")
      send_away(folder, :removed)
      succeed("restore-item {dog}")
    }
  }
}

test "a piece stays out of a newcomer, and --to brings it back" with scenarios {
  with_basket(homework, () => {
    essay = throw_away("hw/essay")
    purge("hw")
    on_disk(() => io.make_folders("hw"))
    result = run_command("restore hw --at 2027-03-01")
    expect tree("hw").is_empty() and rows(run_command("list")) == ["kept /here/hw/essay"]
    expect rows(result) == ["purged /here/hw/", "left /here/hw/essay"]
    expect ids_with(result, "left with its folder") == [essay]
    expect result.stderr.contains("/here/hw is lost") and result.stderr.contains("--to")
    expect result.exit_code == 1

    expect run_command("restore hw --at 2027-03-01 --to found").exit_code == 1
    expect tree(".") == ["found/essay=1"]
  })
}

test "a piece stays out of a newcomer, with no record of where its own folder went" with scenarios {
  with_dated_basket([("hw/essay", "Ann's"), ("old/other", "")], () => {
    chosen = pause()
    essay = throw_away("hw/essay")
    on_disk(() => io.rename("hw", "old/hw"))
    purge("old")
    write_file("hw/dog", "Bo's")
    result = run_command("restore hw --at {chosen}")
    expect tree("hw") == ["dog=Bo's"] and ids_with(result, "left with its folder") == [essay]
    expect result.stderr.contains("--to") and result.exit_code == 1
  })
}

test "however a piece's folder went, a rebuild adds nothing to a newcomer" with scenarios {
  with_dated_basket(home, () => {
    chosen = pause()
    cat = throw_away("home/hw/art/cat")
    folder = each("home", "home/hw", "home/hw/art")
    send_away(folder, each(Going.all))

    // A closed folder can't say when it was made, so it's left to the test with no creation times.
    newcomer = each(Newcomer.all.filter(kind => kind is not :closed_folder))
    move_in(folder, newcomer)

    // A link on the way to the path that's typed makes it another path.
    target = if newcomer is :link { "home" } else { each("home", "home/hw/art") }
    rebuild = "restore {target} --at {chosen}"
    before = likeness("home")
    result = run_command(rebuild)
    expect likeness("home") == before and ids_with(result, "left with its folder") == [cat]
    expect result.stderr.contains("--to") and result.exit_code == 1

    expect ids_with(run_command("{rebuild} --to found"), "left with its folder").is_empty()
    expect tree("found").size == 1
  })
}

test "however a piece's folder went, it's made again if nothing has its name" with scenarios {
  with_dated_basket(home, () => {
    chosen = pause()
    _ = throw_away("home/hw/art/cat")
    send_away(each("home", "home/hw", "home/hw/art"), each(Going.all))
    _ = run_command("restore {each("home", "home/hw/art")} --at {chosen}")
    expect tree("home") == ["hw/art/cat=cat"]
  })
}

test "on a disk with no creation times too, a rebuild adds nothing to a newcomer" with scenarios {
  with_basket(homework, () => {
    cat = throw_away("hw/art/cat")
    folder = each("hw", "hw/art")
    if folder == "hw" and each(false, true) { purge("hw/art") }
    purge(folder)

    // Bo's folder gets the old one's inode. With no times, a stand-in for his passes for one of
    // Ann's, which is a limit in README.md.
    move_in(folder, each(Newcomer.all.filter(kind => kind is not :made_again)))
    result = run_command("restore {each(".", folder)} --at 2027-03-01")
    expect ids_with(result, "left with its folder") == [cat]
    expect result.stderr.contains("--to") and result.exit_code == 1
    expect rows(run_command("list")) == ["kept /here/hw/art/cat"]
  })
}

test "a part of a folder isn't rebuilt inside a newcomer" with scenarios {
  with_basket(homework, () => {
    cat = throw_away("hw/art/cat")
    if each(false, true) { purge("hw/art") }
    purge("hw")
    on_disk(() => io.make_folders(inside_here(each("hw", "hw/art"))))
    result = run_command("restore hw/art --at 2027-03-01")
    expect ids_with(result, "left with its folder") == [cat] and result.exit_code == 1
    expect tree("hw").is_empty()
  })
}

test "a piece stays out of a newcomer, and its folder's purge is named though it had another name"
    with scenarios {
  with_dated_basket(homework, () => {
    wait(1s)
    chosen = Clock.now()
    essay = throw_away("hw/essay")
    if each(false, true) {
      on_disk(() => io.rename("hw", "hw2"))
    } else {
      expect run_command("restore-item {throw_away("hw")} --to hw2").exit_code == 0
    }

    purge("hw2")
    expect run_command("purge --all --forget-after 0s").exit_code == 0
    on_disk(() => io.make_folders("hw"))
    result = run_command("restore hw --at {chosen}")
    expect tree("hw").is_empty() and ids_with(result, "left with its folder") == [essay]
    expect result.stderr.contains("/here/hw has been purged") and result.exit_code == 1
  })
}

test "a piece stays out of a newcomer however long it waits, and all is forgotten once it has left"
    with scenarios {
  with_basket(homework, () => {
    piece = throw_away("{each("hw/essay", "hw/art/cat")} --grace 1y")
    purge("hw")
    (delay, option) = each((91 * 24h, ""), (1s, "--forget-after 0s"))
    wait(delay)
    expect run_command("purge --all {option}").exit_code == 0
    on_disk(() => io.make_folders("hw"))
    result = run_command("restore hw --at 2027-03-01")
    expect tree("hw").is_empty() and ids_with(result, "left with its folder") == [piece]

    expect run_command("restore-item {piece} --to found").exit_code == 0
    wait(delay)
    expect run_command("purge --all {option}").exit_code == 0
    expect rows(run_command("list --history")).is_empty()
  })
}

test "a newcomer that appears during a rebuild gets none of its pieces" with scenarios {
  with_basket(homework, () => {
    _ = throw_away("hw/essay hw/art/cat")
    purge("hw")
    (result, is_theirs) = at_each_operation(
      operation_count,
      () => run_command("restore hw --at 2027-03-01"),
      _ => {
        if metadata("hw") is not none { return false }
        on_disk(() => io.make_folders("hw"))
        true
      },
    )

    if is_theirs == true {
      expect on_disk(() => io.list_names("hw")).is_empty()
      expect ids_with(result, "left with its folder").size == 2
    } else {
      expect tree("hw") == ["art/cat=2", "essay=1"]
    }
  })
}

test "nor does one that replaces the very folder that the rebuild was about to restore"
    with scenarios {
  with_basket(homework, () => {
    _ = throw_away("hw/essay")
    _ = throw_away("hw --grace 0s")
    wait(1s)
    (_, is_theirs) = at_each_operation(
      operation_count,
      () => run_command("restore hw --at 2027-03-01"),
      _ => {
        if rows(run_command("purge --all")).is_empty() { return false }
        on_disk(() => io.make_folders("hw"))
        true
      },
    )

    expect tree("hw").size == if is_theirs == true { 0 } else { 3 }
  })
}

test "a piece that's asked for by name, or sent there by --to, does go into a newcomer"
    with scenarios {
  with_basket(homework, () => {
    essay = throw_away("hw/essay")
    purge("hw")
    on_disk(() => io.make_folders("hw"))
    (command, exit_code) = each(
      ("restore hw/essay", 1),  // The purged folder may have had a newer one.
      ("restore hw/essay --at 2027-03-01", 0),
      (Text("restore-item {essay}"), 0),
      ("restore hw --at 2027-03-01 --to hw", 1),
    )

    expect run_command(command).exit_code == exit_code and tree("hw") == ["essay=1"]
  })
}

test "a piece goes back into a folder that it was once thrown out of, wherever that has been"
    with scenarios {
  with_dated_basket(home, () => {
    chosen = pause()
    cat = throw_away("home/hw/art/cat")
    folder = each("home", "home/hw", "home/hw/art")
    send_away(folder, :renamed)
    on_disk(() => io.make_folders("home/hw/art"))
    if each(false, true) {
      succeed("restore-item {cat}")
      _ = throw_away("home/hw/art/cat")
    }

    // It may now be in Bo's folder, or at another depth.
    place = each("home", "home/hw", "home/hw/art")
    send_away(place, :removed)
    on_disk(() => io.rename("old/moved", inside_here(place)))
    succeed("restore home --at {chosen}")
    expect tree("home") == ["hw/art/cat=cat"]
  })
}

test "a folder that was made again for one piece takes the rest, until it's replaced"
    with scenarios {
  with_basket(homework, () => {
    essay = throw_away("hw/essay hw/art/cat")
    purge("hw")
    expect run_command(
      each("restore hw/essay --at 2027-03-01", Text("restore-item {essay}"))
    ).exit_code == 0
    is_replaced = each(false, true)
    if is_replaced {
      on_disk(() => io.rename("hw", "kept"))
      write_file("hw/essay", "1")
    }

    expect run_command("restore hw --at 2027-03-01").exit_code == 1
    expect tree("hw") == if is_replaced { ["essay=1"] } else { ["art/cat=2", "essay=1"] }
  })
}

test "a folder that a restore made for one piece takes the others, however the old one went"
    with scenarios {
  with_dated_basket([("hw/essay", "1"), ("hw/art/cat", "2"), ("old/other", "")], () => {
    chosen = pause()
    essay = throw_away("hw/essay hw/art/cat")
    send_away("hw", each(Going.all))
    succeed("restore-item {essay}")
    if each(false, true) { succeed("purge --free 0 --forget-after 0s") }
    _ = run_command("restore hw --at {chosen}")
    expect tree("hw") == ["art/cat=2", "essay=1"]

    // Nothing needs the essay's entry any more.
    succeed("purge --free 0 --forget-after 0s")
    expect not entry_names().has(essay)
  })
}

test "two rebuilds at once share the folder that one of them makes" with scenarios {
  with_basket(homework, () => {
    _ = throw_away("hw/essay hw/art/cat")
    purge("hw")
    rebuild = "restore hw --at 2027-03-01"
    (first, second) =
      at_each_operation(operation_count, () => run_command(rebuild), _ => run_command(rebuild))

    expect tree("hw") == ["art/cat=2", "essay=1"]
    for result in [first, second else first] { expect not result.stdout.contains("left with") }
  })
}

test "whatever cuts off a rebuild that makes folders again, running it again finishes it"
    with scenarios {
  with_basket(homework, () => {
    _ = throw_away("hw/essay hw/art/cat")
    purge("hw/art hw")
    _ = simulate(() => run_command("restore hw --at 2027-03-01"))
    power_loss()
    expect run_command("restore hw --at 2027-03-01").exit_code == 1
    expect tree("hw") == ["art/cat=2", "essay=1"]
  })
}

test "a folder that an earlier version made in place of a purged one still takes its pieces"
    with scenarios {
  with_basket([("hw/essay", "1")], () => {
    _ = throw_away("hw/essay")
    folder = throw_away("hw --grace 0s")
    wait(1s)
    succeed("purge --all")
    on_disk(() => io.make_folders("hw"))
    write_file("/basket/items/{folder}/stand-in-{metadata("hw")?.inode else 0}", "")
    _ = run_command("restore hw --at 2027-03-01")
    expect tree("hw") == ["essay=1"]
  })
}

test "a patron's note can't make another account's folder a stand-in" with scenarios {
  with_dated_basket([("hw/essay", "1"), ("hw/sums", "2")], () => {
    chosen = pause()
    essay = throw_away("hw/essay hw/sums")
    send_away("hw", :removed)
    succeed("restore-item {essay}")
    give("/basket/items/{essay}", bo)
    expect run_command("restore hw --at {chosen}").exit_code == 1 and tree("hw") == ["essay=1"]
  })
}
