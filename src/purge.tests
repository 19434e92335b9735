import ./history { History }
import ./samples { sample, second }

test "a new folder that got an old one's inode hasn't lost the old one's pieces" {
  var old_file = sample("/hw/old", [1, 2], 10)

  // An older record has no time for its parent.
  old_file.record.parents[0].created = each(some(second(5)), none)
  its_folder = sample("/hw", [1], 20, created: 5)
  new_folder = sample("/hw", [1], 20, created: 11)
  expect incomplete_folders([old_file, its_folder], [old_file]) == [its_folder]
  expect incomplete_folders([old_file, new_folder], [old_file]).is_empty()
}

test "a folder loses a piece that was restored into a new folder, and thrown away from there" {
  first = Item { ..sample("/hw/essay", [1, 2], 10), state: :restored(second(20)) }
  folders = [sample("/hw", [1], 11), sample("/hw", [3], 31)]
  again = sample("/hw/essay", [3, 2], 30)
  expect incomplete_folders([first, folders[0], again, folders[1]], [again]) == folders
}

test "the folders that are called incomplete are those that really lose a piece" (seed: u32) {
  for round in 0..10 {
    var past = History {}
    for event in history.busy_events(Int(seed) * 10 + round, 24) {
      _ = past.apply(event)
      knows_creation = round % 2 == 0
      items = past.items(knows_creation)
      var lost = List<Item>(), expected = List<Item>()
      for index, one in past.thrown {
        if one.is_purgeable() { lost.push(items[index]) }
        if past.would_be_incomplete(one) { expected.push(items[index]) }
      }

      // With only inodes to go by, it may name too many, but never too few.
      reported = incomplete_folders(items, lost)
      expect expected.all(folder => reported.has(folder))
      if knows_creation { expect reported == expected }
    }
  }
}
