// What `copy` makes and prints, and what it refuses.
import file_details
import io
import system { FileTime }
import server/scenarios { main_host, read_file, run_command, wait, write_file }
import ./scene {
  ann, bo, entry_names, expect_refusal, found_rows, give, inside_here, likeness, metadata, on_disk,
  rows, throw_away, tree, with_basket, with_dated_basket,
}

const home: [(Str, [u8])] = [
  ("home/school/Essay.odt", "draft\n"),
  ("home/school/sums", "sums\n"),
  ("home/bank.pdf", "private\n"),
]

fn expect_copy(arguments: Str) {
  result = run_command("copy {arguments}")
  expect result.stderr == "" and result.exit_code == 0
}

// Runs a copy that has to be refused with a message that says `why`, and to leave no trace.
fn expect_no_copy(arguments: Str, why: Str) {
  before = (entry_names(), on_disk(() => io.list_names(".")))
  result = run_command("copy {arguments}")
  expect result.stderr.contains(why) and result.stdout == "" and result.exit_code == 1
  expect (entry_names(), on_disk(() => io.list_names("."))) == before
}

test "a file is copied to the path that it had, and gets its row from find" with scenarios {
  with_basket(home, () => {
    id = throw_away(each("home", "home/school", "home/school/sums"))
    on_disk(() => io.make_folders("home/school"))
    columns = run_command("find sums").stdout.split('\t').list().map(column => Text(column))
    expect run_command("copy home/school/sums").stdout
      == "{id}\tcopied to /here/home/school/sums\t{columns[2..].join("\t")}"
    expect read_file("home/school/sums") == "sums\n" and entry_names() == [id]
  })
}

test "of two essays, none is copied until one is chosen" with scenarios {
  with_basket([("home/essay", "first")], () => {
    written = FileTime.from_seconds(1_000_000_000, 123_456_789)
    on_disk(() => {
      file_details.chmod("home/essay", 0o640)
      file_details.set_times("home/essay", written, written)
    })

    first = throw_away("home -s a")
    write_file("home/essay", "second")
    _ = throw_away("home -s b")
    listed = run_command("list")
    result = run_command("copy home/essay --to e")
    expect result.stdout == run_command("find essay").stdout and found_rows(result).size == 2
    expect result.exit_code == 1 and result.stderr.contains("--from") and metadata("e") is none
    expect_no_copy("home/essay --to e --from {first} --session b", "nothing")

    expect_copy("home/essay --to e {each("--session a", "--from {first}")}")
    expect read_file("e") == "first"
    expect metadata("e") is some(made) and made.mode == 0o640 and made.modified == written
    expect run_command("list") == listed
  })
}

test "an item that can't be looked into may have the path too" with scenarios {
  with_basket([("home/essay", "first")], () => {
    on_disk(() => file_details.chmod("home", 0o600))
    closed = throw_away("home")
    expect_no_copy("home/essay --to e", "can't tell if item {closed} has /here/home/essay")
    write_file("home/essay", "second")
    readable = throw_away("home")
    expect_refusal("copy home/essay --to e", "--from")
    expect_copy("home/essay --to e --from {readable}")
  })
}

test "a copy needs a free name, in a folder that's on the basket's disk and outside it"
    with scenarios {
  with_basket(home, () => {
    id = throw_away("home")
    write_file("taken", "mine")
    on_disk(() => {
      io.make_folders("empty")
      file_details.make_symlink("nowhere", "broken")
      file_details.make_symlink("/basket/items", "sneaky")
    })

    expect_no_copy("home/school/Essay.odt", "isn't there. Choose another place with --to")
    for (to, why) in [
      ("typo/x", "isn't there. Choose another place with --to"),
      ("taken/x", "isn't there. Choose another place with --to"),
      ("taken", "something has that name"),
      ("empty/", "something has that name"),
      ("broken", "something has that name"),
      ("/", "something has that name"),
      ("sneaky/{id}/item/x", "inside the basket"),
      ("/tmp/x", "same file system"),
    ] {
      expect_no_copy("home/bank.pdf --from {id} --to {to}", why)
    }

    expect tree(".") == ["taken=mine"]
  })
}

test "a copy goes into no folder that a restore wouldn't" with scenarios {
  with_basket([("seat/essay", "Ann's")], () => {
    give("seat", ann)
    id = throw_away("seat")
    on_disk(() => io.make_folders("seat"))
    give("seat", bo)
    for arguments in ["", "--from {id}"] {
      expect_no_copy("seat/essay {arguments}", "belongs to someone else")
    }

    // Staff say where root's items go, but only choose another's folder for Ann's along with its
    // id.
    expect_copy("seat/essay --to seat/roots")
    give("/basket/items/{id}", ann)
    expect_no_copy("seat/essay --to seat/anns", "belongs to someone else")
    expect_copy("seat/essay --to seat/anns --from {id}")
    expect_copy("seat/essay --to staffs")

    give("/basket/items/{id}", each(0, ann))
    give("seat", ann)
    expect_copy("seat/essay")
  })
}

test "a folder is found and copied, and the home that it's in still comes back whole"
    with scenarios {
  with_basket(home, () => {
    _ = throw_away("home --session pc3")
    expect_no_copy("home/school/Essay.odt", "--to")
    expect found_rows(run_command("copy home/school --to found")) == ["copied /here/home/school/"]
    expect_no_copy("home/bank.pdf --to found/sums", "something has that name")
    expect tree(".") == ["found/Essay.odt=draft\n", "found/sums=sums\n"]
    expect run_command("restore home").exit_code == 0
    expect tree("home") == ["bank.pdf=private\n", "school/Essay.odt=draft\n", "school/sums=sums\n"]
  })
}

test "a copy keeps contents, times and modes, but no set-ID bit, and the item is as it was"
    with scenarios {
  with_basket([("top/a/b/tool", "#!"), ("top/a/empty", ""), ("top/a/z", "z")], () => {
    zeros = "\0".repeat(300_000)
    write_file("top/a/holes", "{zeros}x{zeros}")
    write_file("top/a/{system.decode_file_name([u8(0xff), u8('\n')])}", "odd")
    wait(1h)
    on_disk(() => {
      io.make_folders("top/a/bare")
      file_details.make_symlink("../nowhere", "top/a/link")
      file_details.make_hard_link("top/a/z", "top/a/z2")
      file_details.chmod("top/a/b/tool", 0o6751)
      file_details.chmod("top/a/empty", 0o400)
      file_details.chmod("top/a/bare", 0o3777)
      file_details.chmod("top/a/b", 0o500)
      file_details.chmod("top/a", 0o2750)
    })

    path = each("top", "top/a", "top/a/b", "top/a/b/tool", "top/a/link", "top/a/bare")
    expected = likeness(inside_here(path), 0o1777)
    id = throw_away("top")
    before = likeness("/basket/items/{id}")
    wait(1h)
    expect_copy("{path} --to made")
    expect likeness("made") == expected
    expect likeness("/basket/items/{id}") == before and entry_names() == [id]
  })
}

test "a link is copied as a link, and nothing is copied through one" with scenarios {
  with_basket([("home/a", ""), ("elsewhere/secret", "")], () => {
    on_disk(() => file_details.make_symlink("/here/elsewhere", "home/out"))
    _ = throw_away(each("home", "home/out"))
    expect_no_copy("home/out/secret --to s", "nothing")
    expect_copy("{each("home/out", "home/out/")} --to s")
    expect on_disk(() => file_details.link_target("s")) == "/here/elsewhere".bytes
  })
}

test "each part that can't be copied is named, and refuses the whole copy" with scenarios {
  with_basket(
    [("home/a/file", ""), ("home/b/file", ""), ("home/c/file", ""), ("home/d/file", "")],
    () => {
      on_disk(() => {
        file_details.make_pipe("home/a/pipe", 0o600)
        file_details.chmod("home/b/file", 0)
        file_details.chmod("home/c", 0)
      })

      id = throw_away("home")
      main_host().edit_disk(disk => disk.mount("/basket/items/{id}/item/d"))
      for (path, why) in [
        ("a/pipe", "it's a pipe"),
        ("b/file", "access is denied"),
        ("c", "access is denied"),
        ("d", "another disk"),
      ] {
        for copied in ["home", "home/{path}"] {
          expect_no_copy("{copied} --to made", "can't copy /here/home/{path} in item {id}: {why}")
        }
      }

      expect_copy("home/a/file --to made")
    },
  )
}

test "a copy that fills the disk is refused, and gives the room back" with scenarios {
  large = "x".repeat(64 << 10)
  with_basket([("home/a/one", large), ("home/b/two", large)], () => {
    on_disk(() => file_details.chmod("home/a", 0o500))
    _ = throw_away("home")
    room = each(0, 32, 96) << 10
    main_host().edit_disk(disk => { disk.free_bytes = room })
    expect_no_copy("home --to made", "full")
    main_host().edit_disk(disk => { expect disk.free_bytes == room })
  })
}

test "a folder's copy lacks what was thrown away separately, and names it" with scenarios {
  with_basket(home, () => {
    sums = throw_away("home/school/sums")
    _ = throw_away("home")
    listed = run_command("list").stdout.lines()[0].split('\t').list().map(column => Text(column))
    result = run_command("copy home/school --to found")
    [own, piece] = result.stdout.lines() else panic("not two rows")
    expect own.contains("\tcopied to /here/found\t") and result.exit_code == 0
    expect piece == "{sums}\tthrown away separately\t{listed[2..].join("\t")}"
    expect tree("found") == ["Essay.odt=draft\n"]
  })
}

test "the pieces that are named are the held ones from that very folder, under any name"
    with scenarios {
  with_dated_basket([("home/hw/other", "")], () => {
    _ = throw_away("home/hw/other home -s earlier")
    wait(1s)
    for name in ["old/art/cat", "old/back", "old/lost", "beside"] { write_file("home/{name}", "") }
    _ = throw_away("home/old/art/cat home/old/back home/beside -s slips")
    _ = throw_away("home/old/lost --grace 0s")
    wait(1s)
    for command in ["restore home/old/back", "purge --all"] {
      expect run_command(command).exit_code == 0
    }

    on_disk(() => io.rename("home/old", "home/hw"))
    _ = throw_away("home -s later")
    expect rows(run_command("copy home/hw -s later --to a")) == ["thrown /here/home/old/art/cat"]
    expect rows(run_command("copy home -s later --to b"))
      == ["thrown /here/home/old/art/cat", "thrown /here/home/beside"]
    expect rows(run_command("copy home/hw -s earlier --to c")) == ["thrown /here/home/hw/other"]
    expect rows(run_command("copy home/hw/back --to d")).is_empty()
  })
}

test "if no item has the path, each purged one that may have had it is named" with scenarios {
  with_basket([("home/essay", "1"), ("home/sums", "2"), ("file", "3"), ("back/essay", "4")], () => {
    _ = throw_away("home/sums file back --grace 0s -s a")
    id = throw_away("home --grace 0s -s b")
    wait(1s)
    for command in ["restore back", "purge --all"] { expect run_command(command).exit_code == 0 }
    result = run_command("copy home/essay --to e")
    expect rows(result) == ["purged /here/home/"] and result.exit_code == 1
    expect result.stderr.contains("nothing") and result.stderr.contains("{id} has been purged")
    expect rows(run_command("copy home/sums")) == ["purged /here/home/sums", "purged /here/home/"]
    expect rows(run_command("copy home/sums --from {id}")) == ["purged /here/home/"]
    for arguments in ["home/essay -s a", "file/inside", "back/essay", "never"] {
      expect_no_copy("{arguments} --to e", "nothing")
    }

    // One that's still held is no guess.
    write_file("home/essay", "5")
    _ = throw_away("home")
    expect_copy("home/essay --to e")
  })
}
