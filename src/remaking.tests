// Rebuilding when a folder has gone, and has to be made again.
import file_details
import io
import sim
import server/scenarios { power_loss, run_command, wait, write_file }
import ./pausing { at_each_operation }
import ./scene {
  give, ids_with, inside_here, metadata, on_disk, purge, rows, throw_away, tree, with_basket,
  with_dated_basket,
}

const homework: [(Str, [u8])] = [("hw/essay", "1"), ("hw/art/cat", "2"), ("hw/notes", "3")]

test "a purged folder's pieces stay out of the next folder of that name" with scenarios {
  with_basket(homework, () => {
    essay = throw_away("hw/essay")
    purge("hw")
    on_disk(() => io.make_folders("hw"))
    result = run_command("restore hw --at 2027-03-01")
    expect tree("hw").is_empty() and rows(run_command("list")) == ["kept /here/hw/essay"]
    expect rows(result) == ["purged /here/hw/", "left /here/hw/essay"]
    expect ids_with(result, "left with its folder") == [essay]
    expect result.stderr.contains("/here/hw is lost") and result.stderr.contains("--to")
    expect result.exit_code == 1

    expect run_command("restore hw --at 2027-03-01 --to found").exit_code == 1
    expect tree(".") == ["found/essay=1"]
  })
}

type Newcomer = empty_folder | folder_with_same_layout | closed_folder | file | link

test "whatever has a purged folder's name, a rebuild adds nothing to it" with scenarios {
  with_basket(homework, () => {
    cat = throw_away("hw/art/cat")
    folder = each("hw", "hw/art")
    place = inside_here(folder)
    if folder == "hw" and each(false, true) { purge("hw/art") }
    purge(folder)
    on_disk(() => {
      io.make_folders("elsewhere/art")
      match each(Newcomer.all) {
        :empty_folder => io.make_folders(place)
        :folder_with_same_layout => io.make_folders("{place}/art")
        :closed_folder => file_details.make_folder(place, 0)
        :file => io.save(place, "")
        :link => file_details.make_symlink("/here/elsewhere", place)
      }
    })

    result = run_command("restore {each(".", folder)} --at 2027-03-01")
    expect ids_with(result, "left with its folder") == [cat]
    expect result.stderr.contains("--to") and result.exit_code == 1
    expect rows(run_command("list")) == ["kept /here/hw/art/cat"]
  })
}

test "a part of a purged folder isn't rebuilt in the next one" with scenarios {
  with_basket(homework, () => {
    cat = throw_away("hw/art/cat")
    if each(false, true) { purge("hw/art") }
    purge("hw")
    on_disk(() => io.make_folders(inside_here(each("hw", "hw/art"))))
    result = run_command("restore hw/art --at 2027-03-01")
    expect ids_with(result, "left with its folder") == [cat] and result.exit_code == 1
    expect tree("hw").is_empty()
  })
}

test "a piece that's asked for by name, or sent there by --to, goes into the new folder"
    with scenarios {
  with_basket(homework, () => {
    essay = throw_away("hw/essay")
    purge("hw")
    on_disk(() => io.make_folders("hw"))
    (command, exit_code) = each(
      ("restore hw/essay", 1),  // The purged folder may have had a newer one.
      ("restore hw/essay --at 2027-03-01", 0),
      (Text("restore-item {essay}"), 0),
      ("restore hw --at 2027-03-01 --to hw", 1),
    )

    expect run_command(command).exit_code == exit_code and tree("hw") == ["essay=1"]
  })
}

test "a folder that was made again for one piece takes the rest, until it's replaced"
    with scenarios {
  with_basket(homework, () => {
    essay = throw_away("hw/essay hw/art/cat")
    purge("hw")
    expect run_command(
      each("restore hw/essay --at 2027-03-01", Text("restore-item {essay}"))
    ).exit_code == 0
    is_replaced = each(false, true)
    if is_replaced {
      on_disk(() => io.rename("hw", "kept"))
      write_file("hw/essay", "1")
    }

    expect run_command("restore hw --at 2027-03-01").exit_code == 1
    expect tree("hw") == if is_replaced { ["essay=1"] } else { ["art/cat=2", "essay=1"] }
  })
}

// More than the file operations of the rebuilds below.
const operation_count = 300

test "a folder that's made during a rebuild gets none of the purged one's pieces" with scenarios {
  with_basket(homework, () => {
    _ = throw_away("hw/essay hw/art/cat")
    purge("hw")
    (result, is_theirs) = at_each_operation(
      operation_count,
      () => run_command("restore hw --at 2027-03-01"),
      _ => {
        if metadata("hw") is not none { return false }
        on_disk(() => io.make_folders("hw"))
        true
      },
    )

    if is_theirs == true {
      expect on_disk(() => io.list_names("hw")).is_empty()
      expect ids_with(result, "left with its folder").size == 2
    } else {
      expect tree("hw") == ["art/cat=2", "essay=1"]
    }
  })
}

test "two rebuilds at once share the folder that one of them makes" with scenarios {
  with_basket(homework, () => {
    _ = throw_away("hw/essay hw/art/cat")
    purge("hw")
    rebuild = "restore hw --at 2027-03-01"
    (first, second) =
      at_each_operation(operation_count, () => run_command(rebuild), _ => run_command(rebuild))

    expect tree("hw") == ["art/cat=2", "essay=1"]
    for result in [first, second else first] { expect not result.stdout.contains("left with") }
  })
}

test "whatever cuts off the rebuild of a purged folder, running it again finishes it"
    with scenarios {
  with_basket(homework, () => {
    _ = throw_away("hw/essay hw/art/cat")
    purge("hw/art hw")
    _ = simulate(() => run_command("restore hw --at 2027-03-01"))
    power_loss()
    expect run_command("restore hw --at 2027-03-01").exit_code == 1
    expect tree("hw") == ["art/cat=2", "essay=1"]
  })
}

test "a folder that's purged and replaced during its rebuild keeps its pieces" with scenarios {
  with_basket(homework, () => {
    _ = throw_away("hw/essay")
    _ = throw_away("hw --grace 0s")
    wait(1s)
    (_, is_theirs) = at_each_operation(
      operation_count,
      () => run_command("restore hw --at 2027-03-01"),
      _ => {
        if rows(run_command("purge --all")).is_empty() { return false }
        on_disk(() => io.make_folders("hw"))
        true
      },
    )

    expect tree("hw").size == if is_theirs == true { 0 } else { 3 }
  })
}

test "a purged folder isn't forgotten while it has a piece to keep out of the next one"
    with scenarios {
  with_basket(homework, () => {
    piece = throw_away("{each("hw/essay", "hw/art/cat")} --grace 1y")
    purge("hw")
    (delay, option) = each((91 * 24h, ""), (1s, "--forget-after 0s"))
    wait(delay)
    expect run_command("purge --all {option}").exit_code == 0
    on_disk(() => io.make_folders("hw"))
    result = run_command("restore hw --at 2027-03-01")
    expect tree("hw").is_empty() and ids_with(result, "left with its folder") == [piece]

    expect run_command("restore-item {piece} --to found").exit_code == 0
    wait(delay)
    expect run_command("purge --all {option}").exit_code == 0
    expect rows(run_command("list --history")).is_empty()
  })
}

test "a folder that was purged under another name keeps its pieces out of the next one"
    with scenarios {
  with_dated_basket(homework, () => {
    wait(1s)
    chosen = Clock.now()
    essay = throw_away("hw/essay")
    if each(false, true) {
      on_disk(() => io.rename("hw", "hw2"))
    } else {
      expect run_command("restore-item {throw_away("hw")} --to hw2").exit_code == 0
    }

    purge("hw2")
    expect run_command("purge --all --forget-after 0s").exit_code == 0
    on_disk(() => io.make_folders("hw"))
    result = run_command("restore hw --at {chosen}")
    expect tree("hw").is_empty() and ids_with(result, "left with its folder") == [essay]
    expect result.stderr.contains("/here/hw has been purged") and result.exit_code == 1
  })
}

test "each folder that's made again has its own mode and owner, wherever it's made" with scenarios {
  with_basket([("home/hw/art/cat", "1"), ("x/y/other", "")], () => {
    folders = [("", 0o700, 1001), ("/hw", 0o750, 1002), ("/hw/art", 0o755, 1003)]
    for (below, mode, owner) in folders {
      give(inside_here("home{below}"), owner)
      on_disk(() => file_details.chmod(inside_here("home{below}"), mode))
    }

    cat = throw_away("home/hw/art/cat")
    is_purged = each(false, true)
    if is_purged { purge("home") } else { on_disk(() => io.remove_tree("home")) }

    // The new path is as deep as the old one, deeper or less deep.
    (command, top) = each(
      ("restore home --at 2027-03-01", "home"),
      ("restore home --at 2027-03-01 --to found", "found"),
      ("restore home --at 2027-03-01 --to x/y/found", "x/y/found"),
      ("restore home --at 2027-03-01 --to /found", "../found"),
      ("restore home/hw/art/cat", "home"),
      (Text("restore-item {cat}"), "home"),
    )

    expect rows(run_command(command)).has("restored /here/home/hw/art/cat")
    for (below, mode, owner) in folders {
      made = metadata(inside_here("{top}{below}")) else panic("{top}{below} wasn't made")
      expect made.mode == mode
      expect made.user == owner and made.group == owner
    }
  })
}
