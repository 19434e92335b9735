import ./samples { sample, second }

test "a new folder that got an old one's inode hasn't lost the old one's pieces" {
  var old_file = sample("/hw/old", [1, 2], 10)

  // An older record has no time for its parent.
  old_file.record.parents[0].created = each(some(second(5)), none)
  its_folder = sample("/hw", [1], 20, created: 5)
  new_folder = sample("/hw", [1], 20, created: 11)
  expect incomplete_folders([old_file, its_folder], [old_file]) == [its_folder]
  expect incomplete_folders([old_file, new_folder], [old_file]).is_empty()
}
