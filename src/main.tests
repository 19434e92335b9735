import file_details
import io
import system
import time
import unix { FakeProcess, Process }
import server/scenarios { CommandResult, main_host, read_file, run_command, wait, write_file }
import ./pausing { at_each_operation }
import ./scene {
  ann, bo, entry_names, expect_refusal, give, metadata, on_disk, record_of, rows, throw_away, tree,
  with_basket,
}
import ./sessions

test "init makes a folder that everyone can add to, and can be repeated" with scenarios {
  with_basket([], () => {
    expect run_command("init") == CommandResult {}
    expect metadata("/basket/items")?.mode == 0o1777
  })
}

test "the basket has to be named, and to exist" with scenarios {
  scenarios.run(main, autostart: false, () => {
    expect_refusal("init", "name the basket", 2)
    expect_refusal("--basket here put a", "isn't a wastebasket")
    expect run_command("--basket here init").exit_code == 0
  })
}

test "put moves a file into a private entry, and prints its promise" with scenarios {
  with_basket([("ann/essay", "mine")], () => {
    result = run_command("put ann/essay --session pc3-17 --grace 2h")
    id = entry_names()[0]
    expect result
      == CommandResult { stdout: "{id}\tkept until 2027-03-01T11:00:01+00:00\t/here/ann/essay\n" }
    expect read_file("ann/essay") is none and read_file("/basket/items/{id}/item") == "mine"
    expect record_of(id).session == "pc3-17"
    expect metadata("/basket/items/{id}")?.mode == 0o700
  })
}

test "each promise that's printed is in its own record, and is kept to the second" with scenarios {
  with_basket([("a", "1"), ("b", "2")], () => {
    grace = each(0s, 1ms, 1s, 1500ms, 2h)
    asked = Clock.now()
    for line in run_command("TZ=NPT-5:45 put a b --grace {grace}").stdout.lines() {
      [id, promise, _] = line.split('\t').list() else panic("{line} isn't a promise")
      until = time.parse(promise.trim_prefix("kept until ")) else panic("{promise} has no time")
      expect until == record_of(id).keep_until and until >= asked + grace
    }

    wait(record_of(entry_names()[0]).keep_until - Clock.now() - 200ms)
    expect rows(run_command("purge --all")).is_empty()
    wait(1200ms)
    expect rows(run_command("purge --all")).size == 2
  })
}

test "put refuses what it can't move, leaves no entry for it, and goes on" with scenarios {
  with_basket([("a", "1"), ("/tmp/other-disk", "2")], () => {
    expect_refusal("put .", "its own name")
    expect_refusal("put /basket", "part of the basket")
    expect_refusal("put /basket/items", "part of the basket")
    expect_refusal("put /tmp/other-disk", "same file system")
    expect_refusal("put a --grace 9000y", "9999")
    expect_refusal("put a --grace=-1s", "length of time", 2)
    expect_refusal("put a --session ../x", "letters", 2)
    expect entry_names().is_empty()
    expect_refusal("put missing a", "no such file")
    expect entry_names().size == 1 and read_file("a") is none
  })
}

test "a file that's replaced during a put is described as the one that was moved" with scenarios {
  with_basket([("essay", "short"), ("next", "long".repeat(4096))], () => {
    (id, swapped) = at_each_operation(
      60,
      () => throw_away("essay"),
      _ => on_disk(() => io.rename("next", "essay")),
    )

    moved = metadata("/basket/items/{id}/item") else panic("nothing was moved")
    expect record_of(id).traits.inode == moved.inode
    expect record_of(id).traits.bytes == moved.blocks * 512
  })
}

test "list shows each item with its own origin, oldest first, in local time" with scenarios {
  with_basket([("ann/essay", "1"), ("bo/essay", "2"), ("bo/two\nlines", "3")], () => {
    id = throw_away("bo/essay -s pc1 --grace 1h")
    _ = throw_away("ann/essay 'bo/two\nlines' bo")
    expect rows(run_command("list")) == [
      "kept /here/bo/essay",
      "kept /here/ann/essay",
      "kept /here/bo/two\u{fffd}lines",
      "kept /here/bo/",
    ]
    expect rows(run_command("list bo/essay")) == ["kept /here/bo/essay", "kept /here/bo/"]
    ms = (record_of(id).discarded.ms() % 1000).zero_pad(3)
    expect run_command("TZ=JST-9 list").stdout.lines()[0]
      == "{id}\tkept until 2027-03-01T19:00:01+09:00\t2027-03-01T18:00:00.{ms}+09:00\t512 B\tpc1\t/here/bo/essay"
  })
}

test "a damaged record is reported, and hides nothing else" with scenarios {
  with_basket([("a", "1"), ("b", "2"), ("/basket/items/litter", "")], () => {
    id = throw_away("a b")
    write_file("/basket/items/{id}/record.json", each("", "\{}", " ".repeat(2 << 20)))
    expect_refusal("list", "can't read item {id}")
    expect rows(run_command("list")) == ["kept /here/b"]
  })
}

test "a record from before folders had creation times is still read" with scenarios {
  with_basket([("a", "1")], () => {
    write_file("/basket/items/{throw_away("a")}/record.json", concat([
      `{"origin":"/here/b","parents":[{"inode":7,"mode":493,"owner":{"user":0,"group":0}}],`,
      `"traits":{"inode":8,"is_folder":false,"bytes":512},"began":"2027-03-01T09:00:00Z",`,
      `"discarded":"2027-03-01T09:00:00Z","keep_until":"2027-03-08T09:00:00Z"}`,
    ]))

    expect run_command("restore b").exit_code == 0 and tree(".") == ["b=1"]
  })
}

test "a patron sees only their own items, and root sees them all"
    with scenarios, Process = FakeProcess.new() {
  with_basket([("a", "1"), ("b", "2")], () => {
    give("/basket/items/{throw_away("a")}", ann)
    give("/basket/items/{throw_away("b")}", bo)
    expect rows(run_command("list")) == ["kept /here/a", "kept /here/b"]
    Process.own_user = bo
    expect rows(run_command("list")) == ["kept /here/b"]
  })
}

test "identical names each go back to their own origin, once" with scenarios {
  with_basket([("ann/essay", "Ann's"), ("bo/essay", "Bo's")], () => {
    anns = throw_away("ann/essay")
    bos = throw_away("bo/essay")
    expect rows(run_command("restore-item {bos}")) == ["restored /here/bo/essay"]
    expect read_file("bo/essay") == "Bo's" and read_file("ann/essay") is none
    expect rows(run_command("list")) == ["kept /here/ann/essay"]
    expect rows(run_command("list --history"))
      == ["kept /here/ann/essay", "restored /here/bo/essay"]
    expect_refusal("restore-item {bos}", "already been restored")
    expect run_command("restore-item {anns}").exit_code == 0
    expect read_file("ann/essay") == "Ann's"
    expect_refusal("restore-item 0123456789abcdef", "no item")
    expect_refusal("restore-item ../x", "id", 2)
  })
}

type Obstacle = file | empty_folder | broken_link

test "a restore replaces nothing, and the item can go elsewhere" with scenarios {
  with_basket([("file", "old"), ("folder/inside", "old")], () => {
    name = each("file", "folder")
    id = throw_away(name)
    match each(Obstacle.all) {
      :file => write_file(name, "new")
      :empty_folder => on_disk(() => io.make_folders("./{name}"))
      :broken_link => on_disk(() => file_details.make_symlink("nowhere", "./{name}"))
    }

    obstacle = metadata("./{name}")
    expect_refusal("restore-item {id}", "something has that name")
    expect_refusal("restore-item {id} --to /", "something has that name")
    expect_refusal("restore-item {id} --to /basket/items/x", "inside the basket")
    expect_refusal("restore-item {id} --to /tmp/x", "same file system")
    expect metadata("./{name}")?.inode == obstacle?.inode
    expect run_command("restore-item {id} --to found").exit_code == 0
    expect read_file(if name == "file" { "found" } else { "found/inside" }) == "old"
  })
}

test "a file that's saved during a restore is never overwritten" with scenarios {
  with_basket([("essay", "old")], () => {
    id = throw_away("essay")
    (result, saved) =
      at_each_operation(60, () => run_command("restore-item {id}"), _ => write_file("essay", "new"))

    expect read_file("essay") == if saved is none { "old" } else { "new" }
    expect (result.exit_code == 1) == (read_file("/basket/items/{id}/item") == "old")
  })
}

test "a link that's planted at an item's folder isn't followed" with scenarios {
  with_basket([("ann/hw/profile", "evil"), ("/etc/passwd", "")], () => {
    id = throw_away("ann/hw/profile")
    on_disk(() => {
      io.remove("ann/hw")
      file_details.make_symlink("/etc", "ann/hw")
    })

    expect_refusal("restore-item {id}", "link")
    expect read_file("/etc/profile") is none
  })
}

test "a patron's record can only choose a folder of that patron's" with scenarios {
  with_basket([("ann/profile", "forged"), ("bo/essay", "Bo's")], () => {
    give("ann", ann)
    give("bo", bo)
    forged = throw_away("ann/profile")
    honest = throw_away("bo/essay")
    for id in [forged, honest] { give("/basket/items/{id}", bo) }
    expect_refusal("restore-item {forged}", "belongs to someone else")
    expect read_file("ann/profile") is none
    expect run_command("restore-item {honest}").exit_code == 0
    expect run_command("restore-item {forged} --to evidence").exit_code == 0
  })
}

test "a piece doesn't go into a folder that someone else has taken over" with scenarios {
  with_basket([("seat/essay", "Ann's")], () => {
    give("seat", ann)
    id = throw_away("seat/essay")
    give("seat", bo)
    expect_refusal("restore-item {id}", "belongs to someone else")
    give("seat", ann)
    expect run_command("restore-item {id}").exit_code == 0
  })
}

test "folders that have gone are made again, with their owners and modes" with scenarios {
  with_basket([("ann/hw/essay", "Ann's")], () => {
    give("ann", ann)
    give("ann/hw", ann)
    on_disk(() => file_details.chmod("ann/hw", 0o750))
    id = throw_away("ann/hw/essay")
    on_disk(() => io.remove_tree("ann"))
    expect_refusal("restore-item {id} --to typo/essay", "no such file")
    expect run_command("restore-item {id}").exit_code == 0
    expect read_file("ann/hw/essay") == "Ann's"
    expect metadata("ann")?.user == ann
    expect metadata("ann/hw") is some(made) and made.user == ann and made.mode == 0o750
    expect entry_names() == [id]
  })
}

test "a patron's record can't have a folder made for someone else, or outside their own"
    with scenarios {
  with_basket([("bo/a/essay", "1"), ("etc/cron/job", "2")], () => {
    inside = throw_away("bo/a/essay")
    outside = throw_away("etc/cron/job")
    for id in [inside, outside] { give("/basket/items/{id}", bo) }
    give("bo", bo)
    on_disk(() => {
      io.remove("bo/a")
      io.remove("etc/cron")
    })

    expect run_command("restore-item {inside}").exit_code == 0
    expect metadata("bo/a")?.user == bo
    expect_refusal("restore-item {outside}", "belongs to someone else")
    expect metadata("etc/cron") is none
  })
}

test "a session can be ended more than once" with scenarios {
  with_basket([], () => {
    for _ in 0..2 { expect run_command("end-session pc3-17") == CommandResult {} }
    expect on_disk(() => sessions.ended("/basket")).keys() == ["pc3-17"]
  })
}

test "nothing is purged within its own grace period, however much room is needed" with scenarios {
  with_basket([("short", "1"), ("usual", "2")], () => {
    short = throw_away("short --grace 1h -s pc1")
    _ = throw_away("usual -s pc1")
    expect run_command("end-session pc1").exit_code == 0
    wait(3599s)
    expect run_command("purge --all") == CommandResult { stdout: "freed 0 B\n" }
    expect_refusal("purge --free 1G", "short, since")
    wait(2s)
    expect rows(run_command("purge --all")) == ["purged /here/short"]
    expect_refusal("restore-item {short}", "/here/short is lost")
    expect on_disk(() => io.list_names("/basket/items/{short}")) == ["purged.json"]
    expect rows(run_command("list --history")) == ["purged /here/short", "kept /here/usual"]
    wait(167h - 10s)
    expect rows(run_command("purge --all")).is_empty()
    wait(20s)
    expect rows(run_command("purge --all")) == ["purged /here/usual"]
  })
}

test "the purger takes old, large items from ended sessions first, and stops at its goal"
    with scenarios {
  large = "x".repeat(64 << 10)
  with_basket([("live", large), ("small", "x"), ("old", large), ("new", large)], () => {
    _ = throw_away("live -s on --grace 0s")
    _ = throw_away("small old -s over --grace 0s")
    wait(1h)
    _ = throw_away("new -s over --grace 0s")
    expect run_command("end-session over").exit_code == 0
    wait(1h)
    expect rows(run_command("purge --until-available 1K")).is_empty()
    expect rows(run_command("purge --free 64K")) == ["purged /here/old"]
    main_host().edit_disk(disk => { disk.free_bytes = 0 })
    result = run_command("purge --until-available 65K")
    expect rows(result) == ["purged /here/new", "purged /here/small", "purged /here/live"]
    expect result.stdout.ends_with("freed 128.5 KiB\n") and result.exit_code == 0
  })
}

test "the purger needs exactly one goal" with scenarios {
  with_basket([], () => {
    expect_refusal(each("purge", "purge --all --free 1M"), "give one of", 2)
    expect_refusal("purge --free lots", "a size", 2)
  })
}

test "the purger empties read-only folders, and follows no link" with scenarios {
  with_basket([("cache/a/b/file", "1"), ("safe/file", "2")], () => {
    on_disk(() => {
      file_details.make_symlink("/here/safe", "cache/a/link")
      file_details.chmod("cache/a/b", each(0o555, 0))
      file_details.chmod("cache/a", 0o555)
    })

    id = throw_away("cache --grace 0s")
    wait(1s)
    expect run_command("purge --all").stderr == ""
    expect metadata("/basket/items/{id}/doomed") is none
    expect read_file("safe/file") == "2"
  })
}

test "an item whose promise can't be read isn't purged, but the others are" with scenarios {
  with_basket([("a", "1"), ("b", "2")], () => {
    id = throw_away("a b --grace 0s")
    write_file("/basket/items/{id}/record.json", "")
    wait(1s)
    result = run_command("purge --all")
    expect rows(result) == ["purged /here/b"] and result.exit_code == 1
    expect read_file("/basket/items/{id}/item") == "1"
  })
}

// Ann's folder goes in pieces, from 10:00 to 13:00. Then Bo has one of the same name.
fn throw_away_two_folders() {
  for path in ["hw/draft", "hw/art/sketch", "hw/essay", "hw"] {
    wait(1h)
    _ = throw_away(path)
  }

  write_file("hw/essay", "Bo's")
  wait(1h)
  _ = throw_away("hw/essay hw")
}

const homework: [(Str, [u8])] = [
  ("hw/draft", "draft"),
  ("hw/art/sketch", "sketch"),
  ("hw/essay", "Ann's"),
  ("hw/notes", "notes"),
]

test "a folder is rebuilt from the pieces that it had at the chosen time" with scenarios {
  with_basket(homework, () => {
    throw_away_two_folders()
    result = run_command("TZ=JST-9 restore hw --at '2027-03-01 19:30'")
    expect rows(result) == [
      "restored /here/hw/",
      "restored /here/hw/essay",
      "restored /here/hw/art/sketch",
      "not /here/hw/essay",
      "not /here/hw/",
    ]
    expect result.stdout.starts_with("/here/hw as of 2027-03-01T19:30:00.000+09:00\n")
    expect result.stdout.ends_with("left out: 1 thrown away before then, 2 not there yet\n")
    expect result.exit_code == 0
    expect tree("hw") == ["art/sketch=sketch", "essay=Ann's", "notes=notes"]

    expect run_command("restore hw --at 2027-03-01T13:30Z --to bo").exit_code == 0
    expect tree("bo") == ["essay=Bo's"]
  })
}

test "with no time, the last put is undone, and asking again brings nothing older" with scenarios {
  with_basket(homework, () => {
    throw_away_two_folders()
    expect rows(run_command("restore hw/essay")) == ["restored /here/hw/essay"]
    expect rows(run_command("restore hw/essay --to again")) == ["already /here/hw/essay"]
    expect tree(".") == ["hw/essay=Bo's"]
  })
}

test "a piece that was in the basket at the chosen time isn't brought back" with scenarios {
  with_basket([("k/a", "1")], () => {
    first = each("k/a", "k")
    for command in ["put {first}", "restore {first}", "put k/a"] {
      wait(1h)
      expect run_command(command).exit_code == 0
    }

    expect_refusal("restore k --at 2027-03-01T10:30Z", "at that time")
    expect tree("k").is_empty()
    expect run_command("restore k --at 2027-03-01T11:30Z").exit_code == 0
    expect tree("k") == ["a=1"]
  })
}

test "pieces go into a folder that was never thrown away, or into a new one" with scenarios {
  with_basket(homework, () => {
    _ = throw_away("hw/essay hw/art/sketch hw/draft")
    write_file("hw/draft", "newer")
    expect_refusal("restore hw --at 2027-03-01", "something has that name")
    expect tree("hw") == ["art/sketch=sketch", "draft=newer", "essay=Ann's", "notes=notes"]
    expect run_command("restore hw --at 2027-03-01 --to found").exit_code == 0
    expect tree("found") == ["draft=draft"]
  })
}

test "pieces stay with their folder if its name has been taken" with scenarios {
  with_basket(homework, () => {
    _ = throw_away("hw/essay hw")
    write_file("hw/other", "Bo's")
    result = run_command("restore hw --at 2027-03-01")
    expect rows(result) == ["left /here/hw/essay"] and result.exit_code == 1
    expect tree("hw") == ["other=Bo's"]
    expect run_command("restore hw --at 2027-03-01 --to ann").exit_code == 0
    expect tree("ann").size == 4
  })
}

test "what's left of a folder is rebuilt, and its purged pieces are named" with scenarios {
  with_basket(homework, () => {
    _ = throw_away("hw/art/sketch")
    _ = throw_away("hw/essay hw --grace 0s")
    wait(1s)
    expect run_command("purge --all").exit_code == 0
    expect_refusal("restore hw/notes", "/here/hw has been purged")
    result = run_command("restore hw --at 2027-03-01")
    expect rows(result)
      == ["purged /here/hw/", "purged /here/hw/essay", "restored /here/hw/art/sketch"]
    expect result.exit_code == 1
    expect tree("hw") == ["art/sketch=sketch"]
  })
}

test "nothing is taken out of a folder that was thrown away whole" with scenarios {
  with_basket(homework, () => {
    _ = throw_away("hw/art/sketch hw")
    expect_refusal(each("restore hw/notes", "restore hw/art --at 2027-03-01"), "inside /here/hw,")
    expect_refusal("restore hw/notes", "comes back whole. Restore that, or use copy")
    expect_refusal("restore hw/never", "nothing from")
    expect tree(".").is_empty()
  })
}

test "a file that went alone comes back, though its folder went later with a newer one"
    with scenarios {
  with_basket(homework, () => {
    _ = throw_away("hw/essay")
    write_file("hw/essay", "newer")
    _ = throw_away("hw")
    expect run_command("restore hw/essay --at 2027-03-01").exit_code == 0
    expect tree(".") == ["hw/essay=Ann's"]
  })
}

test "a time that's unclear, or after everything, restores nothing" with scenarios {
  with_basket(homework, () => {
    _ = throw_away("hw")
    expect_refusal("restore hw --at noon", "has to be a time", 2)
    expect_refusal("TZ=CET-1CEST,M3.5.0,M10.5.0/3 restore hw --at 2026-10-25T02:30", "offset", 2)
    expect_refusal("restore hw --at 9999-12-31", "at that time")
    expect tree(".").is_empty()
  })
}

test "the purger names the folders that have lost a piece, and a dry run only says so"
    with scenarios {
  with_basket(homework, () => {
    _ = throw_away("hw/art/sketch --grace 0s")
    _ = throw_away("hw")
    write_file("hw/essay", "Bo's folder has lost nothing")
    _ = throw_away("hw")
    wait(1s)
    before = tree("/basket")
    expect rows(run_command("purge --all --dry-run"))
      == ["would /here/hw/art/sketch", "incomplete /here/hw/"]
    expect tree("/basket") == before
    expect rows(run_command("purge --all"))
      == ["purged /here/hw/art/sketch", "incomplete /here/hw/"]
  })
}

test "old history is forgotten, but not an item that's kept, nor the end of its session"
    with scenarios {
  with_basket([("a", "1"), ("b", "2"), ("c", "3")], () => {
    kept = throw_away("a --grace 1y -s pc1")
    _ = throw_away("b c --grace 0s -s pc2")
    write_file("/basket/items/0123456789abcdef/record.json", "left by a put that was killed")
    for command in ["end-session pc1", "end-session pc2", "restore b"] {
      expect run_command(command).exit_code == 0
    }

    wait(1s)
    expect run_command("purge --all").exit_code == 0
    wait(89 * 24h)
    expect run_command("purge --all").exit_code == 0
    expect entry_names().size == 4
    wait(2 * 24h)
    expect run_command("purge --all --dry-run").exit_code == 0
    expect entry_names().size == 4
    expect run_command("purge --all").exit_code == 0
    expect entry_names() == [kept]
    expect on_disk(() => io.list_names("/basket/ended")) == ["pc1"]
  })
}

test "with no time, all that one put threw away comes back together" with scenarios {
  with_basket(homework, () => {
    _ = throw_away("hw/draft")
    _ = throw_away("hw/essay hw/art hw/notes")
    expect run_command("restore hw").exit_code == 0
    expect tree("hw") == ["art/sketch=sketch", "essay=Ann's", "notes=notes"]
  })
}

test "an entry that others could have filled isn't trusted as root's" with scenarios {
  with_basket([("etc/job", "forged")], () => {
    id = throw_away("etc/job")
    on_disk(() => file_details.chmod("/basket/items/{id}", each(0o777, 0o770, 0o707)))
    expect_refusal("restore etc/job", "belongs to someone else")
  })
}

test "folders that a patron can't list don't get in their way" with scenarios {
  with_basket([("home/ann/hw/closed/essay", "1")], () => {
    on_disk(() => {
      file_details.chmod("home/ann/hw/closed", 0)
      file_details.chmod("home", 0o100)
    })

    _ = throw_away("home/ann/hw")
    expect_refusal("restore home/ann/hw/closed/essay", "inside /here/home/ann/hw,")
    expect run_command("restore home/ann/hw").exit_code == 0
  })
}

test "a rebuild under another name doesn't put a patron's forged piece in someone else's folder"
    with scenarios {
  with_basket([("ann/essay", "forged")], () => {
    give("ann", ann)
    id = throw_away("ann/essay")
    give("/basket/items/{id}", bo)
    expect_refusal("restore ann/essay --to ann/essay.old", "belongs to someone else")
    expect tree("ann").is_empty()

    // Staff can still give that very item to her.
    expect run_command("restore-item {id} --to ann/from-bo").exit_code == 0
  })
}

test "a patron who opens up their entry doesn't pass for the account nobody" with scenarios {
  with_basket([("guest/profile", "forged")], () => {
    give("guest", 65534)
    id = throw_away("guest/profile")
    give("/basket/items/{id}", bo)
    on_disk(() => file_details.chmod("/basket/items/{id}", 0o777))
    expect_refusal("restore guest/profile", "belongs to someone else")
    expect tree("guest").is_empty()
  })
}

test "a rebuild says so if a piece was restored before, and isn't there now" with scenarios {
  with_basket(homework, () => {
    essay = throw_away("hw/essay")
    _ = throw_away("hw")

    // The essay comes back into a new folder, which is thrown away whole and purged.
    for command in ["restore hw/essay", "put hw --grace 0s", "purge --all"] {
      wait(2s)
      expect run_command(command).exit_code == 0
    }

    expect_refusal("restore hw --at 2027-03-01", "{essay} was restored before")
    expect tree("hw") == ["art/sketch=sketch", "draft=draft", "notes=notes"]
  })
}

test "a piece that was restored before, and can't be looked at, doesn't stop a rebuild"
    with scenarios {
  with_basket([("hw/a/essay", "1"), ("hw/b/sketch", "2")], () => {
    essay = throw_away("hw/a/essay hw/b/sketch")
    expect run_command("restore-item {essay}").exit_code == 0
    on_disk(() => file_details.chmod("hw/a", 0))
    expect_refusal("restore hw", "denied")
    expect read_file("hw/b/sketch") == "2"
  })
}

test "the purger goes on until the disk really has the room" with scenarios {
  with_basket([("linked", "x".repeat(256 << 10)), ("plain", "x".repeat(64 << 10))], () => {
    on_disk(() => file_details.make_hard_link("linked", "other-name"))
    _ = throw_away("linked plain --grace 0s")
    wait(1h)
    main_host().edit_disk(disk => { disk.free_bytes = 0 })
    result = run_command("purge --until-available 64K")
    expect rows(result) == ["purged /here/linked", "purged /here/plain"] and result.exit_code == 0
  })
}

test "a folder is called incomplete even if its purged piece can't all be deleted" with scenarios {
  with_basket(homework, () => {
    id = throw_away("hw/art --grace 0s")
    _ = throw_away("hw")
    main_host().edit_disk(disk => { disk.denied = ["/basket/items/{id}/doomed/sketch"] })
    wait(1s)
    result = run_command("purge --all")
    expect rows(result) == ["purged /here/hw/art/", "incomplete /here/hw/"]
    expect result.stdout.ends_with("freed 0 B\n") and result.exit_code == 1
  })
}

test "a link that was made after the chosen time is left out" with scenarios {
  with_basket(homework, () => {
    wait(2h)
    on_disk(() => file_details.make_symlink("essay", "hw/shortcut"))
    _ = throw_away("hw/shortcut hw/essay")
    expect rows(run_command("restore hw --at 2027-03-01T10:00Z"))
      == ["restored /here/hw/essay", "not /here/hw/shortcut"]
  })
}

test "a link to a folder, typed with a final slash, means the folder" with scenarios {
  with_basket([("real/a", "1")], () => {
    on_disk(() => file_details.make_symlink("real", "docs"))
    _ = throw_away("docs/a")
    expect rows(run_command("list docs/")) == ["kept /here/real/a"]
    expect run_command("list docs") == CommandResult {}
    expect_refusal("restore docs", "nothing from")
    expect run_command("restore docs/").exit_code == 0 and tree("real") == ["a=1"]
  })
}

test "a final slash only changes which link is meant if it leads to a folder, and never for put"
    with scenarios {
  with_basket([("real/a", "1"), ("file", "2")], () => {
    (leads_to, is_to_folder) = each(
      ("real", true),
      ("/here/real", true),
      ("hop", true),
      ("file", false),
      ("nowhere", false),
      ("docs", false),
    )

    on_disk(() => {
      file_details.make_symlink("real", "hop")
      file_details.make_symlink(system.any_path(leads_to), "docs")
    })

    typed = each("docs", "docs/", "docs//", "/here/docs/", "real/../docs/")
    means_folder = is_to_folder and typed.ends_with("/")
    _ = throw_away("real/a")
    expect rows(run_command("list {typed}")).size == if means_folder { 1 } else { 0 }
    expect run_command(each("restore {typed}", "restore real --to {typed}")).exit_code
      == if means_folder { 0 } else { 1 }
    expect tree("real").size == if means_folder { 1 } else { 0 }

    // Once the link has gone, that's all that the name can mean.
    _ = throw_away(typed)
    expect rows(run_command("restore {typed}")) == ["restored /here/docs"]
    expect metadata("docs")?.kind == :link
  })
}
