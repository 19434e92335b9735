// When a purge forgets what has left the basket.
import io
import server/scenarios { run_command, wait, write_file }
import ./scene { entry_names, on_disk, throw_away, with_basket }

test "old history is forgotten, but not an item that's kept, nor the end of its session"
    with scenarios {
  with_basket([("a", "1"), ("b", "2"), ("c", "3")], () => {
    kept = throw_away("a --grace 1y -s pc1")
    _ = throw_away("b c --grace 0s -s pc2")
    write_file("/basket/items/0123456789abcdef/record.json", "left by a put that was killed")
    for command in ["end-session pc1", "end-session pc2", "restore b"] {
      expect run_command(command).exit_code == 0
    }

    wait(1s)
    expect run_command("purge --all").exit_code == 0
    wait(89 * 24h)
    expect run_command("purge --all").exit_code == 0
    expect entry_names().size == 4
    wait(2 * 24h)
    expect run_command("purge --all --dry-run").exit_code == 0
    expect entry_names().size == 4
    expect run_command("purge --all").exit_code == 0
    expect entry_names() == [kept]
    expect on_disk(() => io.list_names("/basket/ended")) == ["pc1"]
  })
}

test "whatever cuts a put or a restore off, what it leaves is forgotten in the end" with scenarios {
  with_basket([("hw/essay", "1"), ("a", "2")], () => {
    _ = throw_away("hw/essay --grace 0s")
    on_disk(() => io.remove("hw"))
    command = each("put a --grace 0s", "restore hw")
    _ = simulate(() => run_command(command))

    // One purge deletes an item, and the next forgets it. The simulation may cut the power once
    // more, and so undo that or the restore.
    for _ in 0..4 {
      if entry_names().is_empty() { break }
      wait(100 * 24h)
      expect run_command("purge --all").exit_code == 0
    }

    expect entry_names().is_empty()
  })
}
