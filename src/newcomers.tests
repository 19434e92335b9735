// A rebuild keeps its pieces out of any folder that isn't theirs.
import file_details
import io
import server/scenarios { run_command, wait, write_file }
import ./scene {
  bo, entry_names, give, ids_with, inside_here, likeness, metadata, on_disk, pause, purge, succeed,
  throw_away, tree, with_basket, with_dated_basket,
}

test "a piece stays out of Bo's folder, though its own was moved before it was purged"
    with scenarios {
  with_dated_basket([("hw/essay", "Ann's"), ("old/other", "")], () => {
    chosen = pause()
    essay = throw_away("hw/essay")
    on_disk(() => io.rename("hw", "old/hw"))
    purge("old")
    write_file("hw/dog", "Bo's")
    result = run_command("restore hw --at {chosen}")
    expect tree("hw") == ["dog=Bo's"] and ids_with(result, "left with its folder") == [essay]
    expect result.stderr.contains("--to") and result.exit_code == 1
  })
}

type Going =
  | removed
  | renamed
  | purged
  | purged_inside_another
  | held_under_another_name
  | restored_elsewhere
  | restored_and_then_removed

fn send_away(folder: Str, going: Going) {
  place = inside_here(folder)
  match going {
    :removed => on_disk(() => io.remove_tree(place))
    :renamed => on_disk(() => io.rename(place, "old/moved"))
    :purged => purge(folder)
    :purged_inside_another => {
      send_away(folder, :renamed)
      purge("old")
    }
    :held_under_another_name => {
      send_away(folder, :renamed)
      _ = throw_away("old/moved")
    }
    :restored_elsewhere => succeed("restore-item {throw_away(folder)} --to old/moved")
    :restored_and_then_removed => {
      succeed("restore-item {throw_away(folder)}")
      send_away(folder, :removed)
    }
  }
}

// What Bo has at that folder's path. In the last case, a restore made it in place of his own.
type Bobs = nothing | empty_folder | same_layout | file | link | made_again

fn move_in(folder: Str, bobs: Bobs) {
  place = inside_here(folder)
  match bobs {
    :nothing => {}
    :empty_folder => on_disk(() => io.make_folders(place))
    :same_layout => on_disk(() => io.make_folders("home/hw/art"))
    :file => write_file(folder, "Bo's")
    :link => on_disk(() => file_details.make_symlink("/here", place))
    :made_again => {
      on_disk(() => {
        io.make_folders(place)
        io.save("{place}/dog", "Bo's")
      })

      dog = throw_away("{folder}/dog")
      send_away(folder, :removed)
      succeed("restore-item {dog}")
    }
  }
}

const home: [(Str, [u8])] = [("home/hw/art/cat", "cat"), ("old/other", "")]

test "however a piece's folder went, a rebuild adds nothing to what Bo has there" with scenarios {
  with_dated_basket(home, () => {
    chosen = pause()
    cat = throw_away("home/hw/art/cat")
    folder = each("home", "home/hw", "home/hw/art")
    send_away(folder, each(Going.all))
    bobs = each(Bobs.all)
    move_in(folder, bobs)

    // A link on the way to the path that's typed makes it another path.
    target = if bobs is :link { "home" } else { each("home", "home/hw/art") }
    rebuild = "restore {target} --at {chosen}"
    if bobs is :nothing {
      _ = run_command(rebuild)
      expect tree("home") == ["hw/art/cat=cat"]
      return
    }

    before = likeness("home")
    result = run_command(rebuild)
    expect likeness("home") == before and ids_with(result, "left with its folder") == [cat]
    expect result.stderr.contains("--to") and result.exit_code == 1

    expect ids_with(run_command("{rebuild} --to found"), "left with its folder").is_empty()
    expect tree("found").size == 1
  })
}

test "a piece goes back into a folder that it was once thrown out of, wherever that has been"
    with scenarios {
  with_dated_basket(home, () => {
    chosen = pause()
    cat = throw_away("home/hw/art/cat")
    folder = each("home", "home/hw", "home/hw/art")
    send_away(folder, :renamed)
    on_disk(() => io.make_folders("home/hw/art"))
    if each(false, true) {
      succeed("restore-item {cat}")
      _ = throw_away("home/hw/art/cat")
    }

    // It may now be in Bo's folder, or at another depth.
    place = each("home", "home/hw", "home/hw/art")
    send_away(place, :removed)
    on_disk(() => io.rename("old/moved", inside_here(place)))
    succeed("restore home --at {chosen}")
    expect tree("home") == ["hw/art/cat=cat"]
  })
}

test "a folder that a restore made for one piece takes the others, however the old one went"
    with scenarios {
  with_dated_basket([("hw/essay", "1"), ("hw/art/cat", "2"), ("old/other", "")], () => {
    chosen = pause()
    essay = throw_away("hw/essay hw/art/cat")
    send_away("hw", each(Going.all))
    succeed("restore-item {essay}")
    if each(false, true) { succeed("purge --free 0 --forget-after 0s") }
    _ = run_command("restore hw --at {chosen}")
    expect tree("hw") == ["art/cat=2", "essay=1"]

    // Nothing needs the essay's entry any more.
    succeed("purge --free 0 --forget-after 0s")
    expect not entry_names().has(essay)
  })
}

test "a folder that an earlier version made in place of a purged one still takes its pieces"
    with scenarios {
  with_basket([("hw/essay", "1")], () => {
    _ = throw_away("hw/essay")
    folder = throw_away("hw --grace 0s")
    wait(1s)
    succeed("purge --all")
    on_disk(() => io.make_folders("hw"))
    write_file("/basket/items/{folder}/stand-in-{metadata("hw")?.inode else 0}", "")
    _ = run_command("restore hw --at 2027-03-01")
    expect tree("hw") == ["essay=1"]
  })
}

test "a patron's note can't make another account's folder a stand-in" with scenarios {
  with_dated_basket([("hw/essay", "1"), ("hw/sums", "2")], () => {
    chosen = pause()
    essay = throw_away("hw/essay hw/sums")
    send_away("hw", :removed)
    succeed("restore-item {essay}")
    give("/basket/items/{essay}", bo)
    expect run_command("restore hw --at {chosen}").exit_code == 1 and tree("hw") == ["essay=1"]
  })
}
