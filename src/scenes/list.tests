// What `list` prints.
import unix { FakeProcess, Process }
import server/scenarios { run_command }
import ./scene { ann, bo, give, record_of, rows, throw_away, with_basket }

test "list shows each item with its own origin, oldest first, in local time" with scenarios {
  with_basket([("ann/essay", "1"), ("bo/essay", "2"), ("bo/two\nlines", "3")], () => {
    id = throw_away("bo/essay -s pc1 --grace 1h")
    _ = throw_away("ann/essay 'bo/two\nlines' bo")
    expect rows(run_command("list")) == [
      "kept /here/bo/essay",
      "kept /here/ann/essay",
      "kept /here/bo/two\u{fffd}lines",
      "kept /here/bo/",
    ]
    expect rows(run_command("list bo/essay")) == ["kept /here/bo/essay", "kept /here/bo/"]
    ms = (record_of(id).discarded.ms() % 1000).zero_pad(3)
    expect run_command("TZ=JST-9 list").stdout.lines()[0]
      == "{id}\tkept until 2027-03-01T19:00:01+09:00\t2027-03-01T18:00:00.{ms}+09:00\t512 B\tpc1\t/here/bo/essay"
  })
}

test "a patron sees only their own items, and root sees them all"
    with scenarios, Process = FakeProcess.new() {
  with_basket([("a", "1"), ("b", "2")], () => {
    give("/basket/items/{throw_away("a")}", ann)
    give("/basket/items/{throw_away("b")}", bo)
    expect rows(run_command("list")) == ["kept /here/a", "kept /here/b"]
    Process.own_user = bo
    expect rows(run_command("list")) == ["kept /here/b"]
  })
}
