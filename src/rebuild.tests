import ./history { Event, History }
import ./samples { sample, second }

fn verdicts(at: Int, pieces: [Item]) -> List<Verdict> {
  judge(pieces, second(at)).map(judged => judged.verdict)
}

test "a piece belongs from when it was made until it was thrown away" {
  essay = sample("/hw/essay", [1, 2], 20, created: 10)
  expect verdicts(9, [essay]) == [:came_later]
  expect verdicts(each(10, 20), [essay]) == [:belongs]
  expect verdicts(21, [essay]) == [:gone_before]
  expect verdicts(0, []).is_empty()
}

test "of two versions, the one that was thrown away next belongs, even if it's been purged" {
  var first = sample("/hw/essay", [1, 2], 10)
  first.state = each(:held, :purged, :restored(second(30)))
  versions = [first, sample("/hw/essay", [1, 3], 20)]
  expect verdicts(5, versions) == [:belongs, :came_later]
  expect verdicts(15, versions) == [:gone_before, :belongs]
}

test "an old file in the next patron's folder doesn't belong in the first patron's" {
  pieces = [
    sample("/hw/anns", [1, 2], 10),
    sample("/hw", [1], 11),
    sample("/hw/bos", [3, 4], 20, created: 0),
    sample("/hw", [3], 21),
  ]

  expect verdicts(5, pieces) == [:belongs, :belongs, :came_later, :came_later]
  expect verdicts(15, pieces) == [:gone_before, :gone_before, :belongs, :belongs]
}

test "an old file in a new folder doesn't belong in a purged one that had the same inode" {
  purged = Item { ..sample("/hw", [1], 10, created: 1), state: :purged }
  var moved_in = sample("/hw/essay", [1, 2], 20, created: 0)
  moved_in.record.parents[0].created = second(15)
  expect verdicts(5, [purged, moved_in]) == [:belongs, :came_later]
}

test "with no creation times, a purged file isn't taken for what later got its inode" {
  var purged = Item { ..sample("/hw", [1], 10), state: :purged }
  purged.record.traits.is_folder = false
  later = each(sample("/hw", [1], 20), sample("/hw/essay", [1, 2], 20))
  expect verdicts(5, [purged, later]) == [:belongs, :came_later]
}

test "a piece that raced with its own folder still belongs in it" {
  expect verdicts(5, [sample("/hw", [1], 10), sample("/hw/essay", [1, 2], 11)])
    == [:belongs, :belongs]
}

test "a folder that was restored and thrown away again still belongs" {
  restored = restored_at(15, sample("/hw", [1], 10))
  expect verdicts(5, [restored, sample("/hw/essay", [1, 2], 20), sample("/hw", [1], 21)])
    == [:belongs, :belongs, :belongs]
}

fn restored_at(back: Int, take piece: Item) -> Item {
  Item { ..piece, state: :restored(second(back)) }
}

test "a piece doesn't belong while it was in the basket, alone or inside its folder" {
  first = restored_at(20, each(sample("/k/a", [1, 2], 10), sample("/k", [1], 10)))
  pieces = [first, sample("/k/a", [1, 2], 30)]
  expect verdicts(10, pieces) == [:belongs, :belongs]
  expect verdicts(each(11, 19), pieces) == [:gone_before, :came_later]
  expect verdicts(each(20, 30), pieces) == [:gone_before, :belongs]
}

test "a piece that was restored into a new folder still belongs in the old one" {
  pieces = [
    restored_at(20, sample("/k/a", [1, 2], 10)),
    sample("/k", [1], 11),
    sample("/k/a", [3, 2], 30),
  ]
  expect verdicts(5, pieces) == [:belongs, :belongs, :belongs]
}

test "a new file that got a restored one's inode isn't taken for it" {
  pieces = [restored_at(20, sample("/a", [1], 10, created: 1)), sample("/a", [1], 30, created: 2)]
  expect verdicts(5, pieces) == [:belongs, :came_later]
}

test "with no time, the last piece comes back even if its last restore seems to follow its put" {
  var again = sample("/a", [1], 30)
  again.record.began = second(20)

  // It was restored while the put was running, or else the clock has been set back.
  pieces = [restored_at(each(25, 40), sample("/a", [1], 10)), again]
  subject = Subject { target: again.record.origin, pieces, holders: Set() }
  expect subject.plan(subject.latest_time() else panic("no time")).pieces == [again]
}

test "with no time, the last piece comes back even if the clock was set back" {
  var essay = sample("/essay", [1], 20, created: each(10, 15, 30))
  essay.record.began = second(each(12, 25))
  subject = Subject { target: essay.record.origin, pieces: [essay], holders: Set() }
  expect subject.plan(subject.latest_time() else panic("no time")).pieces == [essay]
}

test "a name that only begins like another isn't displaced by it" {
  expect verdicts(5, [sample("/hw", [1], 10), sample("/hw2/a", [2, 3], 20)]) == [:belongs, :belongs]
}

fn check_verdicts(events: [Event], knows_creation: Bool) {
  var past = History {}
  for event in events { _ = past.apply(event) }
  pieces = past.items(knows_creation)
  for snapshot in 0..past.snapshots.size {
    var chosen = Map<Text, Int>()
    for index, verdict in verdicts(history.snapshot_time(snapshot), pieces) {
      one = past.thrown[index]
      was_there = past.was_there(one, snapshot)
      if was_there { expect verdict is :belongs }
      if knows_creation and not was_there { expect verdict is not :belongs }

      // Even on a disk that keeps no creation times, no path gets two files that it can tell apart,
      // and nothing belongs while it was in the basket.
      if verdict is not :belongs { continue }
      expect chosen.get_or_insert(one.spot.path, one.file.inode) == one.file.inode
      expect not past.was_in_basket(one.file, snapshot)
    }
  }
}

test "the pieces that belong are those that were really there" (
  events: List<Event>,
  knows_creation: Bool,
) {
  check_verdicts(events, knows_creation)
}

test "they are in long histories too, where files go round and inodes are used again" (seed: u32) {
  for round in 0..10 {
    events = history.busy_events(Int(seed) * 10 + round, 24)
    for knows_creation in [true, false] { check_verdicts(events, knows_creation) }
  }
}
