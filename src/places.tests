import file_details
import system { FakeDisk }

with Fs, Disk, FileInfo, FileControl = FakeDisk.new()

fn make_home() {
  io.make_folders("/home/ann")
  file_details.make_symlink("/home/ann", "/link")
}

test "every spelling of a path has one location, whether or not it exists" {
  make_home()
  path: Path = each("/home/ann/gone/a", "/link/gone/a", "../link/gone//a/", "/link/../ann/gone/a")
  expect "{locate(path)}" == "/home/ann/gone/a"
  expect "{locate("a")}" == "/here/a"
  expect "{locate(".")}" == "/here"
  expect "{locate("/a")}" == "/a"
  expect "{locate("/")}" == "/"
  expect locate("gone/../a") fails io.Error { reason: :missing, .. }
}

test "a link in the last name isn't followed" {
  make_home()
  expect "{locate(each("/link", "/link/"))}" == "/link"
}

test "a folder isn't opened through a link" {
  make_home()
  _ = open_folder(locate("/home/ann"))
  expect open_folder(locate("/link")) fails io.Error { reason: :link, .. }
}
