// What a rebuild does with a piece whose name is taken, that's inside another, or that has left.
import file_details
import server/scenarios { read_file, run_command, wait, write_file }
import ./scene { anns_homework, expect_refusal, on_disk, rows, throw_away, tree, with_basket }

test "pieces go into a folder that was never thrown away, or into a new one" with scenarios {
  with_basket(anns_homework, () => {
    _ = throw_away("hw/essay hw/art/sketch hw/draft")
    write_file("hw/draft", "newer")
    expect_refusal("restore hw --at 2027-03-01", "something has that name")
    expect tree("hw") == ["art/sketch=sketch", "draft=newer", "essay=Ann's", "notes=notes"]
    expect run_command("restore hw --at 2027-03-01 --to found").exit_code == 0
    expect tree("found") == ["draft=draft"]
  })
}

test "pieces stay with their folder if its name has been taken" with scenarios {
  with_basket(anns_homework, () => {
    _ = throw_away("hw/essay hw")
    write_file("hw/other", "Bo's")
    result = run_command("restore hw --at 2027-03-01")
    expect rows(result) == ["left /here/hw/essay"] and result.exit_code == 1
    expect tree("hw") == ["other=Bo's"]
    expect run_command("restore hw --at 2027-03-01 --to ann").exit_code == 0
    expect tree("ann").size == 4
  })
}

test "what's left of a folder is rebuilt, and its purged pieces are named" with scenarios {
  with_basket(anns_homework, () => {
    _ = throw_away("hw/art/sketch")
    _ = throw_away("hw/essay hw --grace 0s")
    wait(1s)
    expect run_command("purge --all").exit_code == 0
    expect_refusal("restore hw/notes", "/here/hw has been purged")
    result = run_command("restore hw --at 2027-03-01")
    expect rows(result)
      == ["purged /here/hw/", "purged /here/hw/essay", "restored /here/hw/art/sketch"]
    expect result.exit_code == 1
    expect tree("hw") == ["art/sketch=sketch"]
  })
}

test "nothing is taken out of a folder that was thrown away whole" with scenarios {
  with_basket(anns_homework, () => {
    _ = throw_away("hw/art/sketch hw")
    expect_refusal(each("restore hw/notes", "restore hw/art --at 2027-03-01"), "inside /here/hw,")
    expect_refusal("restore hw/notes", "comes back whole. Restore that, or use copy")
    expect_refusal("restore hw/never", "nothing from")
    expect tree(".").is_empty()
  })
}

test "a file that went alone comes back, though its folder went later with a newer one"
    with scenarios {
  with_basket(anns_homework, () => {
    _ = throw_away("hw/essay")
    write_file("hw/essay", "newer")
    _ = throw_away("hw")
    expect run_command("restore hw/essay --at 2027-03-01").exit_code == 0
    expect tree(".") == ["hw/essay=Ann's"]
  })
}

test "a rebuild says so if a piece was restored before, and isn't there now" with scenarios {
  with_basket(anns_homework, () => {
    essay = throw_away("hw/essay")
    _ = throw_away("hw")

    // The essay comes back into a new folder, which is thrown away whole and purged.
    for command in ["restore hw/essay", "put hw --grace 0s", "purge --all"] {
      wait(2s)
      expect run_command(command).exit_code == 0
    }

    expect_refusal("restore hw --at 2027-03-01", "{essay} was restored before")
    expect tree("hw") == ["art/sketch=sketch", "draft=draft", "notes=notes"]
  })
}

test "a piece that was restored before, and can't be looked at, doesn't stop a rebuild"
    with scenarios {
  with_basket([("hw/a/essay", "1"), ("hw/b/sketch", "2")], () => {
    essay = throw_away("hw/a/essay hw/b/sketch")
    expect run_command("restore-item {essay}").exit_code == 0
    on_disk(() => file_details.chmod("hw/a", 0))
    expect_refusal("restore hw", "denied")
    expect read_file("hw/b/sketch") == "2"
  })
}
