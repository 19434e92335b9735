// A purge deletes only what the basket put there.
import server/scenarios { read_file, run_command, wait, write_file }
import ./scene { expect_refusal, likeness, throw_away, with_basket }

test "a copy that someone moved into the basket stays" with scenarios {
  with_basket([("/basket/items/copy-of-hw/essay", "mine")], () => {
    expect run_command("purge --all").exit_code == 0
    expect read_file("/basket/items/copy-of-hw/essay") == "mine"
  })
}

// Each of these is in a place that a purge tidies, and has something in common with what's there.
const strays: List<Text> = [
  "items/essay",
  "items/hw/essay",
  "items/copy-/copy",
  "items/copy-of-hw/copy",
  "items/copy-0123456789abcdef",
  "items/copy-0123456789abcdef0/copy",
  "items/copy-0123456789abcdef/essay",
  "items/0123456789abcdef",
  "items/0123456789abcdef/essay",
  "items/0123456789abcdef/item/essay",
  "items/0123456789abcdef/doomed/essay",
  "items/0123456789abcdef/draft",
  "items/0123456789abcdef/draft/essay",
  "items/0123456789abcdef/restoring",
  "items/0123456789abcdef/record.json/essay",
  "items/0123456789abcdef/stand-in-teacher",
  "ended/essay",
  "ended/hw/essay",
]

test "however old it is, no purge deletes a file that someone else put in the basket"
    with scenarios {
  with_basket([], () => {
    stray = "/basket/{each(strays)}"
    write_file(stray, "mine")
    wait(100 * 24h)
    _ = run_command("purge {each("--all", "--free 0 --forget-after 0s")}")
    expect read_file(stray) == "mine"
  })
}

test "nor one that's in the entry of an item that has left" with scenarios {
  with_basket([("a", "1")], () => {
    stray = "/basket/items/{throw_away("a --grace 0s")}/essay"
    write_file(stray, "mine")
    wait(1s)
    expect run_command(each("restore a", "purge --all")).exit_code == 0
    expect run_command("purge --all --forget-after 0s").exit_code == 0
    expect read_file(stray) == "mine"
  })
}

test "whatever a folder has in it, no command changes it until it's made a basket" with scenarios {
  with_basket([("a", "1")], () => {
    write_file("shop/{each(strays)}", "mine")
    if each(false, true) {
      write_file("shop/items/copy-fedcba9876543210/copy", "mine")
      write_file("shop/ended/sale", "")
    }

    wait(100 * 24h)
    before = likeness(".")
    for command in ["purge --all", "put a", "end-session pc3", "list"] {
      expect_refusal("--basket shop {command}", "isn't a wastebasket")
    }

    expect likeness(".") == before
  })
}
