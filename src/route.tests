import ./samples { at }

// Returns the recorded depth for each of the depths 0 to 4, with a dash for none.
fn recorded_depths(from: Str, to: Str) -> Text {
  way = Route { from: at(from), to: at(to) }
  List.filled_by(5, depth => way.recorded_depth(depth).map(found => "{found}") else "-").join(" ")
}

test "a folder on the way to a destination stands for the one that's as far down at the origin" {
  expect recorded_depths("/", "/") == "- 1 2 3 4"
  expect recorded_depths("/home/hw", "/found") == "- 2 3 4 5"
  expect recorded_depths("/hw", "/a/b/found") == "- - - 1 2"
  expect recorded_depths("/", "/found") == "- - 1 2 3"
}
