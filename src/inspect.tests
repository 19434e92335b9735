import system { FakeDisk }
import unix { FileIdentity }

with Fs, Disk, FileInfo, FileControl = FakeDisk.new()

fn size_of(name: Str) -> Int { traits(io.Folder.open_to_edit("."), name).bytes }

test "a folder's size includes all that's below it, and nothing that it links to" {
  Fs.files["outside"] = List.filled(1 << 20, u8(1))
  Fs.files["top/a"] = List.filled(40_960, u8(1))
  Fs.files["top/deep/b"] = List.filled(81_920, u8(1))
  file_details.make_symlink("/here/outside", "top/link")
  expect 122_880 <= size_of("top") <= 122_880 + 3 * 4096
}

test "a file with two names counts half for each" {
  Fs.files["a"] = List.filled(8192, u8(1))
  expect size_of("a") == 8192
  file_details.make_hard_link("a", "b")
  expect size_of("a") == 4096
}

test "what can't be read doesn't stop the measuring" {
  Fs.files["top/closed/a"] = List.filled(1 << 20, u8(1))
  file_details.chmod(each("top", "top/closed"), each(0, 0o400))
  expect size_of("top") <= 2 * 4096
}

test "each folder above an item is described, from the top down" {
  io.make_folders("/here/a/b")
  file_details.chmod("/here/a", 0o750)
  file_details.chmod("/here/a/b", 0o700)
  location = places.locate("a/b")
  chain = parents(location, places.open_folder(location))
  expect chain.size == 3 and chain[1].mode == 0o750 and chain[2].mode == 0o700
  expect chain[1].inode == io.stat("a")?.inode
}

// The fake disk keeps no creation times, so this gives the answer to the next question about one.
fn say_created(second: Int) {
  FileInfo.id_of.answer_next(:ok(FileIdentity { mount: 1, created: second * 1_000_000_000 }))
}

test "each folder above an item has its own creation time" {
  io.make_folders("/here/a")
  location = places.locate("a")
  for second in [10, 20] { say_created(second) }
  expect parents(location, places.open_folder(location)).map(parent => parent.created?.seconds())
    == [10, 20]
}

test "a file that got the inode of the one that it replaced is still another file" {
  Fs.files["essay"] = []
  here = io.Folder.open_to_edit(".")
  say_created(10)
  seen = traits(here, "essay")
  second = each(10, 11)
  say_created(second)
  expect is_another(here, "essay", seen) == (second == 11)
  expect not is_another(here, "missing", seen)
}
