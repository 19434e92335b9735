// A purge deletes only what the basket put there.
import server/scenarios { read_file, run_command }
import ./scene { with_basket }

test "a folder that only looks like a basket is refused" with scenarios {
  with_basket([("shop/items/copy-of-essay/e", "mine\n")], () => {
    result = run_command("--basket shop purge --all")
    expect read_file("shop/items/copy-of-essay/e") == "mine\n"
    expect result.stderr.contains("isn't a wastebasket") and result.stderr.contains("init")
    expect result.stdout == "" and result.exit_code == 1
  })
}

test "a copy that someone moved into the basket stays" with scenarios {
  with_basket([("/basket/items/copy-of-hw/essay", "mine")], () => {
    expect run_command("purge --all").exit_code == 0
    expect read_file("/basket/items/copy-of-hw/essay") == "mine"
  })
}
