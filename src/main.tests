import json
import sim
import unix { FakeProcess, Process }
import server/scenarios { CommandResult, main_host, read_file, run_command, write_file }
import ./item { Record }
import ./scene {
  entry_names, expect_refusal, give, metadata, on_disk, rows, throw_away, with_basket,
}

fn record_of(id: Str) -> Record {
  saved = read_file("/basket/items/{id}/record.json") else panic("{id} has no record")
  json.try_decode<Record>(saved) else panic("{id} has a damaged record")
}

test "init makes a folder that everyone can add to, and can be repeated" with scenarios {
  with_basket(main, [], () => {
    expect run_command("init") == CommandResult {}
    expect metadata("/basket/items")?.mode == 0o1777
  })
}

test "the basket has to be named, and to exist" with scenarios {
  scenarios.run(main, autostart: false, () => {
    expect_refusal("init", "name the basket", 2)
    expect_refusal("--basket here put a", "isn't a wastebasket")
    expect run_command("--basket here init").exit_code == 0
  })
}

test "put moves a file into a private entry, and prints its promise" with scenarios {
  with_basket(main, [("ann/essay", "mine")], () => {
    result = run_command("put ann/essay --session pc3-17 --grace 2h")
    id = entry_names()[0]
    expect result
      == CommandResult { stdout: "{id}\tkept until 2027-03-01T11:00:01+00:00\t/here/ann/essay\n" }
    expect read_file("ann/essay") is none and read_file("/basket/items/{id}/item") == "mine"
    expect record_of(id).session == "pc3-17"
    expect metadata("/basket/items/{id}")?.mode == 0o700
  })
}

test "put refuses what it can't move, leaves no entry for it, and goes on" with scenarios {
  with_basket(main, [("a", "1"), ("/tmp/other-disk", "2")], () => {
    expect_refusal("put .", "its own name")
    expect_refusal("put /basket", "part of the basket")
    expect_refusal("put /basket/items", "part of the basket")
    expect_refusal("put /tmp/other-disk", "same file system")
    expect_refusal("put a --grace 9000y", "9999")
    expect_refusal("put a --grace=-1s", "length of time", 2)
    expect_refusal("put a --session ../x", "letters", 2)
    expect entry_names().is_empty()
    expect_refusal("put missing a", "no such file")
    expect entry_names().size == 1 and read_file("a") is none
  })
}

test "a file that's replaced during a put is described as the one that was moved" with scenarios {
  with_basket(main, [("essay", "short"), ("next", "long".repeat(4096))], () => {
    operation = each(1..=60)
    (id, swapped) = sim.pause_at_file_operation(
      operation,
      1m,
      () => throw_away("essay"),
      _ => on_disk(() => io.rename("next", "essay")),
    )

    if operation == 60 { expect swapped is none }  // So no operation was left out.
    moved = metadata("/basket/items/{id}/item") else panic("nothing was moved")
    expect record_of(id).traits.inode == moved.inode
    expect record_of(id).traits.bytes == moved.blocks * 512
  })
}

test "list shows each item with its own origin, oldest first, in local time" with scenarios {
  with_basket(main, [("ann/essay", "1"), ("bo/essay", "2"), ("bo/two\nlines", "3")], () => {
    id = throw_away("bo/essay -s pc1 --grace 1h")
    _ = throw_away("ann/essay 'bo/two\nlines' bo")
    expect rows(run_command("list")) == [
      "kept /here/bo/essay",
      "kept /here/ann/essay",
      "kept /here/bo/two\u{fffd}lines",
      "kept /here/bo/",
    ]
    expect rows(run_command("list bo/essay")) == ["kept /here/bo/essay", "kept /here/bo/"]
    ms = (record_of(id).discarded.ms() % 1000).zero_pad(3)
    expect run_command("TZ=JST-9 list").stdout.lines()[0]
      == "{id}\tkept until 2027-03-01T19:00:01+09:00\t2027-03-01T18:00:00.{ms}+09:00\t512 B\tpc1\t/here/bo/essay"
  })
}

test "a damaged record is reported, and hides nothing else" with scenarios {
  with_basket(main, [("a", "1"), ("b", "2"), ("/basket/items/litter", "")], () => {
    id = throw_away("a b")
    write_file("/basket/items/{id}/record.json", each("", "\{}", " ".repeat(2 << 20)))
    expect_refusal("list", "can't read item {id}")
    expect rows(run_command("list")) == ["kept /here/b"]
  })
}

test "a patron sees only their own items, and root sees them all"
    with scenarios, Process = FakeProcess.new() {
  with_basket(main, [("a", "1"), ("b", "2")], () => {
    give("/basket/items/{throw_away("a")}", 1001)
    give("/basket/items/{throw_away("b")}", 1002)
    expect rows(run_command("list")) == ["kept /here/a", "kept /here/b"]
    Process.own_user = 1002
    expect rows(run_command("list")) == ["kept /here/b"]
  })
}
