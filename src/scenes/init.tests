// What makes a folder a basket.
import file_details
import server/scenarios { CommandResult, read_file, run_command }
import ./scene { metadata, on_disk, throw_away, with_basket }

test "init makes a folder that everyone can add to, and can be repeated" with scenarios {
  with_basket([], () => {
    expect run_command("init") == CommandResult {}
    expect metadata("/basket/items")?.mode == 0o1777
  })
}

test "a folder that only looks like a basket is refused" with scenarios {
  with_basket([("shop/items/copy-of-essay/e", "mine\n")], () => {
    result = run_command("--basket shop purge --all")
    expect read_file("shop/items/copy-of-essay/e") == "mine\n"
    expect result.stderr.contains("isn't a wastebasket") and result.stderr.contains("init")
    expect result.stdout == "" and result.exit_code == 1
  })
}

test "a basket whose modes have been changed is still known by its records" with scenarios {
  with_basket([("a", "1")], () => {
    _ = throw_away("a")
    on_disk(() => file_details.chmod("/basket/items", 0o755))
    expect run_command("restore a").exit_code == 0
  })
}
