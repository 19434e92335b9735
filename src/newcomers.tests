// A rebuild keeps its pieces out of any folder that isn't theirs.
import io
import server/scenarios { run_command, write_file }
import ./scene { ids_with, on_disk, pause, purge, throw_away, tree, with_dated_basket }

test "a piece stays out of Bob's folder, though its own was moved before it was purged"
    with scenarios {
  with_dated_basket([("hw/essay", "Alice's"), ("old/other", "")], () => {
    chosen = pause()
    essay = throw_away("hw/essay")
    on_disk(() => io.rename("hw", "old/hw"))
    purge("old")
    write_file("hw/dog", "Bob's")
    result = run_command("restore hw --at {chosen}")
    expect tree("hw") == ["dog=Bob's"] and ids_with(result, "left with its folder") == [essay]
    expect result.stderr.contains("--to") and result.exit_code == 1
  })
}
