// What `put` moves, prints and refuses.
import file_details
import time
import server/scenarios { CommandResult, read_file, run_command, wait }
import ./scene {
  entry_names, expect_refusal, metadata, on_disk, record_of, rows, throw_away, with_basket,
}

test "put moves a file into a private entry, and prints its promise" with scenarios {
  with_basket([("ann/essay", "mine")], () => {
    result = run_command("put ann/essay --session pc3-17 --grace 2h")
    id = entry_names()[0]
    expect result
      == CommandResult { stdout: "{id}\tkept until 2027-03-01T11:00:01+00:00\t/here/ann/essay\n" }
    expect read_file("ann/essay") is none and read_file("/basket/items/{id}/item") == "mine"
    expect record_of(id).session == "pc3-17"
    expect metadata("/basket/items/{id}")?.mode == 0o700
  })
}

test "each promise that's printed is in its own record, and is kept to the second" with scenarios {
  with_basket([("a", "1"), ("b", "2")], () => {
    grace = each(0s, 1ms, 1s, 1500ms, 2h)
    asked = Clock.now()
    for line in run_command("TZ=NPT-5:45 put a b --grace {grace}").stdout.lines() {
      [id, promise, _] = line.split('\t').list() else panic("{line} isn't a promise")
      until = time.parse(promise.trim_prefix("kept until ")) else panic("{promise} has no time")
      expect until == record_of(id).keep_until and until >= asked + grace
    }

    wait(record_of(entry_names()[0]).keep_until - Clock.now() - 200ms)
    expect rows(run_command("purge --all")).is_empty()
    wait(1200ms)
    expect rows(run_command("purge --all")).size == 2
  })
}

test "put refuses what it can't move, leaves no entry for it, and goes on" with scenarios {
  with_basket([("a", "1"), ("/tmp/other-disk", "2")], () => {
    expect_refusal("put .", "its own name")
    expect_refusal("put /basket", "part of the basket")
    expect_refusal("put /basket/items", "part of the basket")
    expect_refusal("put /tmp/other-disk", "same file system")
    expect_refusal("put a --grace 9000y", "9999")
    expect_refusal("put a --grace=-1s", "length of time", 2)
    expect_refusal("put a --session ../x", "letters", 2)
    expect entry_names().is_empty()
    expect_refusal("put missing a", "no such file")
    expect entry_names().size == 1 and read_file("a") is none
  })
}

test "folders that a patron can't list don't get in their way" with scenarios {
  with_basket([("home/ann/hw/closed/essay", "1")], () => {
    on_disk(() => {
      file_details.chmod("home/ann/hw/closed", 0)
      file_details.chmod("home", 0o100)
    })

    _ = throw_away("home/ann/hw")
    expect_refusal("restore home/ann/hw/closed/essay", "inside /here/home/ann/hw,")
    expect run_command("restore home/ann/hw").exit_code == 0
  })
}
