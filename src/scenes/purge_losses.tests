// What a purge says about the folders that lose a piece.
import server/scenarios { main_host, run_command, wait, write_file }
import ./scene { anns_homework, rows, throw_away, tree, with_basket }

test "the purger names the folders that have lost a piece, and a dry run only says so"
    with scenarios {
  with_basket(anns_homework, () => {
    _ = throw_away("hw/art/sketch --grace 0s")
    _ = throw_away("hw")
    write_file("hw/essay", "Bo's folder has lost nothing")
    _ = throw_away("hw")
    wait(1s)
    before = tree("/basket")
    expect rows(run_command("purge --all --dry-run"))
      == ["would /here/hw/art/sketch", "incomplete /here/hw/"]
    expect tree("/basket") == before
    expect rows(run_command("purge --all"))
      == ["purged /here/hw/art/sketch", "incomplete /here/hw/"]
  })
}

test "a folder is called incomplete even if its purged piece can't all be deleted" with scenarios {
  with_basket(anns_homework, () => {
    id = throw_away("hw/art --grace 0s")
    _ = throw_away("hw")
    main_host().edit_disk(disk => { disk.denied = ["/basket/items/{id}/doomed/sketch"] })
    wait(1s)
    result = run_command("purge --all")
    expect rows(result) == ["purged /here/hw/art/", "incomplete /here/hw/"]
    expect result.stdout.ends_with("freed 0 B\n") and result.exit_code == 1
  })
}
