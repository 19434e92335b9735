// What `keep` promises, and what it leaves alone.
import file_details
import io
import unix { FakeProcess, Process }
import server/scenarios { CommandResult, main_host, run_command, wait, write_file }
import ../item { Record }
import ./scene {
  ann, become, bo, expect_refusal, give, likeness, metadata, on_disk, promises, record_of, rows,
  throw_away, tree, with_basket,
}

const files: [(Str, [u8])] = [("a", "1"), ("b", "2"), ("c", "3")]
const day = 24h

with Process = FakeProcess.new()

test "an item whose grace is over is kept for a week, and one that's purged is named"
    with scenarios {
  with_basket(files, () => {
    a = throw_away("a --grace 0s")
    b = throw_away("b --grace 0s")
    listed = run_command("list a").stdout
    wait(2s)
    expect run_command("keep {a}")
      == CommandResult { stdout: "{a}\tkept until 2027-03-08T09:00:03+00:00\t/here/a\n" }
    expect rows(run_command("purge --all")) == ["purged /here/b"]
    expect run_command("list").stdout == listed.replace("03-01T09:00:01+", "03-08T09:00:03+")
    expect run_command("find").stdout.contains("\tkept until 2027-03-08T09:00:03+00:00\t")
    expect run_command("keep {b} {a} --grace 30d") == CommandResult {
      exit_code: 1,
      stdout: "{a}\tkept until 2027-03-31T09:00:03+00:00\t/here/a\n",
      stderr: "wastebasket: item {b} has been purged, so /here/b is lost\n",
    }
  })
}

test "a kept item is purged once its new time has come, and no sooner" with scenarios {
  with_basket(files, () => {
    c = throw_away("c --grace 0s")
    wait(1h)
    grace = each(1ms, 1500ms, 3s, 14 * day)
    asked = Clock.now()
    until = promises(run_command("keep {c} --grace {grace}"))[0].until
    expect asked + grace <= until < Clock.now() + grace + 1s
    wait(until - Clock.now() - 200ms)
    expect run_command("purge --all") == CommandResult { stdout: "freed 0 B\n" }
    wait(200ms)
    expect rows(run_command("purge --all")) == ["purged /here/c"]
  })
}

test "keep never takes back what a put or an earlier keep has promised" with scenarios {
  with_basket(files, () => {
    (first, second) = each(("30d", "0s"), ("0s", "30d"))
    a = throw_away("a --grace {first}")
    promised = run_command("keep {a} --grace {second}")
    expect promised.stdout == "{a}\tkept until 2027-03-31T09:00:01+00:00\t/here/a\n"
    expect run_command("keep {a} {each("", "--grace 0s")}") == promised
    wait(29 * day)
    expect rows(run_command("purge --all")).is_empty()
  })
}

test "ids go in the order given, past those that are unknown, restored or damaged" with scenarios {
  with_basket(files, () => {
    (a, b, c) = (throw_away("a"), throw_away("b"), throw_away("c"))
    (bad, why) = each(("0123456789abcdef", "no item"), (b[..], "restored"), (b[..], "can't keep"))
    if why == "restored" { expect run_command("restore b").exit_code == 0 }
    if why == "can't keep" { write_file("/basket/items/{b}/record.json", "") }
    before = likeness("/basket/items/{b}")
    result = run_command("keep {c} {bad} {a} {c}")
    expect promises(result).map(promise => promise.id) == [c, a, c]
    expect result.exit_code == 1 and result.stderr.contains(bad) and result.stderr.contains(why)
    expect likeness("/basket/items/{b}") == before
    expect run_command("keep {a}").exit_code == 0
  })
}

test "a session's items are kept in list's order, and its folder is rebuilt" with scenarios {
  with_basket([("hw/essay", "draft"), ("hw/sums", "sums")], () => {
    put = promises(run_command("put hw/essay hw --session pc3 --grace 0s"))
    until = "kept until 2027-03-15T09:00:01+00:00"
    expect run_command("keep --session pc3 --grace 14d") == CommandResult {
      stdout: "{put[0].id}\t{until}\t/here/hw/essay\n{put[1].id}\t{until}\t/here/hw\n",
    }

    wait(13 * day)
    expect run_command("purge --all") == CommandResult { stdout: "freed 0 B\n" }
    expect_refusal("keep 0123456789abcdef", "0123456789abcdef")
    expect run_command("restore hw").exit_code == 0 and tree("hw") == ["essay=draft", "sums=sums"]
    expect run_command("keep --session pc3") == CommandResult {
      exit_code: 1,
      stderr: "wastebasket: nothing from session pc3 is in the basket\n",
    }
  })
}

test "keep takes either ids or a session" with scenarios {
  with_basket(files, () => {
    result = run_command(each("keep", "keep --grace 1h", "keep 0123456789abcdef --session pc3"))
    expect result.exit_code == 2 and result.stdout == "" and result.stderr.contains("either")
  })
}

type Fate = held | restored | purged | of_another_session | of_another_patron

test "of a session's items, the held are kept, the purged named and the rest passed over"
    with scenarios {
  with_basket(files, () => {
    fates = [each(Fate.all), each(Fate.all), each(Fate.all)]
    var ids = List<Text>(), held = List<Text>()
    for index, fate in fates {
      session = if fate is :of_another_session { "pc33" } else { "pc3" }
      grace = if fate is :purged { "0s" } else { "1h" }
      id = throw_away("{files[index].0} --session {session} --grace {grace}")
      if fate is :restored { expect run_command("restore-item {id}").exit_code == 0 }
      if fate is :of_another_patron { give("/basket/items/{id}", bo) }
      if fate is :held { held.push(id) }
      ids.push(id)
    }

    wait(1s)
    expect run_command("purge --all").exit_code == 0
    for index, id in ids {
      if fates[index] is not :of_another_patron { give("/basket/items/{id}", ann) }
    }

    Process.own_user = ann
    result = run_command("keep --session pc3")
    expect promises(result).map(promise => promise.id) == held
    for index, id in ids {
      expect result.stderr.contains(id) == (fates[index] is :purged)
    }

    expect result.stderr.contains("nothing") == held.is_empty()
    expect result.exit_code == if held.is_empty() or fates.has(:purged) { 1 } else { 0 }

    Process.own_user = 0
    wait(2h)
    _ = run_command("purge --all")
    expect run_command("list").stdout.lines().map(row => Text(row.cut('\t').0)) == held
  })
}

test "a session that has ended stays ended, so its kept item is purged first" with scenarios {
  with_basket([("small", "1"), ("large", "2".repeat(1 << 16))], () => {
    _ = throw_away("large --grace 1h")
    _ = throw_away("small --session pc3 --grace 0s")
    expect run_command("end-session pc3").exit_code == 0
    expect run_command("keep --session pc3 --grace 1h").exit_code == 0
    expect rows(run_command("purge --all --forget-after 0s")).is_empty()
    wait(2h)
    expect rows(run_command("purge --free 1")) == ["purged /here/small"]
  })
}

test "a damaged record may be the session's, so it's named" with scenarios {
  with_basket(files, () => {
    (a, b) = (throw_away("a --session pc3"), throw_away("b --session pc3"))
    write_file("/basket/items/{a}/record.json", "")
    result = run_command("keep --session pc3")
    expect promises(result).map(promise => promise.id) == [b]
    expect result.exit_code == 1 and result.stderr.contains(a)
  })
}

test "a grace period that put refuses is refused, and the old time stands" with scenarios {
  with_basket(files, () => {
    a = throw_away("a")
    before = record_of(a)
    expect_refusal("keep {a} --grace 9000y", "9999")
    expect_refusal("keep {a} --grace=-1s", "length of time", 2)
    expect_refusal("keep {a} ../a", "an item's id", 2)
    expect record_of(a) == before
  })
}

test "on a full disk, nothing is promised and the old time stands" with scenarios {
  with_basket(files, () => {
    a = throw_away("a")
    before = tree("/basket")
    main_host().edit_disk(disk => { disk.free_bytes = 0 })
    result = run_command("keep {a} --grace 30d")
    expect result.exit_code == 1 and result.stdout == "" and result.stderr.contains(a)
    expect tree("/basket") == before
  })
}

test "keeping changes nothing but the time" with scenarios {
  with_basket([("hw/essay", "1"), ("hw/art/cat", "2")], () => {
    id = throw_away("hw --session pc3")
    before = record_of(id)
    contents = likeness("/basket/items/{id}/item")
    wait(1h)
    keep_until = promises(run_command("keep {id}"))[0].until
    expect keep_until > before.keep_until and record_of(id) == Record { ..before, keep_until }
    expect likeness("/basket/items/{id}/item") == contents
  })
}

test "a patron's item that root keeps is still theirs, and no other patron's" with scenarios {
  with_basket(files, () => {
    give("/here", ann)
    give("a", ann)
    a = throw_away("a")
    record: Path = "/basket/items/{a}/record.json"
    give("/basket/items/{a}", ann)
    give(record, ann)
    on_disk(() => file_details.chmod(record, 0o600))
    expect run_command("keep {a} --grace 14d").exit_code == 0
    expect metadata(record) is some(saved) and (saved.user, saved.mode) == (ann, 0o600)

    // Another patron can't keep it even if they can write in its entry.
    on_disk(() => file_details.chmod("/basket/items/{a}", 0o777))
    on_disk(() => file_details.chmod(record, 0o666))
    become(bo, group: bo)
    expect run_command("keep {a}")
      == CommandResult { exit_code: 1, stderr: "wastebasket: there's no item {a}\n" }

    become(ann, group: ann)
    on_disk(() => file_details.chmod("/basket/items/{a}", 0o700))
    expect run_command("keep {a} --grace 30d").exit_code == 0
    expect run_command("restore a").exit_code == 0 and tree(".").has("a=1")
  })
}

test "root's keep follows no link that a patron has planted for a record" with scenarios {
  with_basket(files, () => {
    a = throw_away("a")
    on_disk(() => {
      io.rename("/basket/items/{a}/record.json", "/here/outside")
      file_details.make_symlink("/here/outside", "/basket/items/{a}/record.json")
    })

    before = tree(".")
    expect_refusal("keep {a} --grace 30d", "can't keep item {a}")
    expect tree(".") == before
  })
}
