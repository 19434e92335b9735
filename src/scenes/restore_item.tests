// An item goes back to its own origin, and replaces nothing there.
import file_details
import io
import server/scenarios { read_file, run_command, write_file }
import ./scene { expect_refusal, metadata, on_disk, rows, throw_away, with_basket }

test "identical names each go back to their own origin, once" with scenarios {
  with_basket([("ann/essay", "Ann's"), ("bo/essay", "Bo's")], () => {
    anns = throw_away("ann/essay")
    bos = throw_away("bo/essay")
    expect rows(run_command("restore-item {bos}")) == ["restored /here/bo/essay"]
    expect read_file("bo/essay") == "Bo's" and read_file("ann/essay") is none
    expect rows(run_command("list")) == ["kept /here/ann/essay"]
    expect rows(run_command("list --history"))
      == ["kept /here/ann/essay", "restored /here/bo/essay"]
    expect_refusal("restore-item {bos}", "already been restored")
    expect run_command("restore-item {anns}").exit_code == 0
    expect read_file("ann/essay") == "Ann's"
    expect_refusal("restore-item 0123456789abcdef", "no item")
    expect_refusal("restore-item ../x", "id", 2)
  })
}

type Obstacle = file | empty_folder | broken_link

test "a restore replaces nothing, and the item can go elsewhere" with scenarios {
  with_basket([("file", "old"), ("folder/inside", "old")], () => {
    name = each("file", "folder")
    id = throw_away(name)
    match each(Obstacle.all) {
      :file => write_file(name, "new")
      :empty_folder => on_disk(() => io.make_folders("./{name}"))
      :broken_link => on_disk(() => file_details.make_symlink("nowhere", "./{name}"))
    }

    obstacle = metadata("./{name}")
    expect_refusal("restore-item {id}", "something has that name")
    expect_refusal("restore-item {id} --to /", "something has that name")
    expect_refusal("restore-item {id} --to /basket/items/x", "inside the basket")
    expect_refusal("restore-item {id} --to /tmp/x", "same file system")
    expect metadata("./{name}")?.inode == obstacle?.inode
    expect run_command("restore-item {id} --to found").exit_code == 0
    expect read_file(if name == "file" { "found" } else { "found/inside" }) == "old"
  })
}

test "a link that's planted at an item's folder isn't followed" with scenarios {
  with_basket([("ann/hw/profile", "evil"), ("/etc/passwd", "")], () => {
    id = throw_away("ann/hw/profile")
    on_disk(() => {
      io.remove("ann/hw")
      file_details.make_symlink("/etc", "ann/hw")
    })

    expect_refusal("restore-item {id}", "link")
    expect read_file("/etc/profile") is none
  })
}
