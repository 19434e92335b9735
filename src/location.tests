import ./samples { at }

test "a location reads back from its text" (location: Location) {
  expect Location.read("{location}") == location
}

test "a path with a second spelling is refused" {
  expect Location.read(each("", "a", "/a/", "//a", "/a/./b", "/a/../b", "/a\0")) is none
}

test "a folder covers what's below it, and not a name that only begins like it" {
  expect at("/home/ann").covers(at(each("/home/ann", "/home/ann/a/b")))
  expect not at("/home/ann").covers(at(each("/home/anna", "/home", "/")))
  expect at("/").covers(at("/home"))
}

test "a location moves with its folder" {
  expect at("/home/ann/a/b").moved(at("/home/ann"), at("/found")) == at("/found/a/b")
  expect at("/home/ann/a/b").relative_to(at("/home/ann")) == "a/b"
  expect at("/").split() is none
}
