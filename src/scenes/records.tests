// Records that are damaged, or that an earlier version wrote.
import json
import server/scenarios { read_file, run_command, wait, write_file }
import ../samples
import ./scene { expect_refusal, rows, throw_away, tree, with_basket }

test "a damaged record is reported, and hides nothing else" with scenarios {
  with_basket([("a", "1"), ("b", "2"), ("/basket/items/litter", "")], () => {
    id = throw_away("a b")
    write_file("/basket/items/{id}/record.json", each("", "\{}", " ".repeat(2 << 20)))
    expect_refusal("list", "can't read item {id}")
    expect rows(run_command("list")) == ["kept /here/b"]
  })
}

test "an item whose promise can't be read isn't purged, but the others are" with scenarios {
  with_basket([("a", "1"), ("b", "2")], () => {
    id = throw_away("a b --grace 0s")
    write_file("/basket/items/{id}/record.json", "")
    wait(1s)
    result = run_command("purge --all")
    expect rows(result) == ["purged /here/b"] and result.exit_code == 1
    expect read_file("/basket/items/{id}/item") == "1"
  })
}

test "a record from before folders had creation times is still read" with scenarios {
  with_basket([("a", "1")], () => {
    write_file("/basket/items/{throw_away("a")}/record.json", concat([
      `{"origin":"/here/b","parents":[{"inode":7,"mode":493,"owner":{"user":0,"group":0}}],`,
      `"traits":{"inode":8,"is_folder":false,"bytes":512},"began":"2027-03-01T09:00:00Z",`,
      `"discarded":"2027-03-01T09:00:00Z","keep_until":"2027-03-08T09:00:00Z"}`,
    ]))

    expect run_command("restore b").exit_code == 0 and tree(".") == ["b=1"]
  })
}

// Returns a record for a path of that many names, each of one byte.
fn record_at_depth(depth: Int) -> Text {
  json.encode(samples.sample("/a".repeat(depth), List.filled(depth, 1), 10).record)
}

test "a record for a path that's deeper than any real one is damaged" with scenarios {
  with_basket([("a", "1")], () => {
    id = throw_away("a")
    write_file("/basket/items/{id}/record.json", record_at_depth(2048))
    expect run_command("purge --all --dry-run").exit_code == 0
    write_file("/basket/items/{id}/record.json", record_at_depth(each(2049, 3000)))
    expect_refusal("purge --all --dry-run", "can't read item {id}")
  })
}
