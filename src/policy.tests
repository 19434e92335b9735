import ./samples { sample, second }

fn offer(name: Str, bytes: Size, discarded: Int, session: Session? = none) -> Item {
  var offered = sample("/{name}", [1], discarded)
  offered.record.traits.bytes = bytes
  offered.record.session = session
  offered
}

fn order_at(now: Int, items: [Item]) -> Text {
  queue(items, Set.of([Session("over")]), second(now))
    .map(it => it.record.origin.names[0])
    .join(" ")
}

test "an ended session's smallest item goes before a live session's largest" {
  items = [
    offer("live", Size.largest(), 0, "on"),
    offer("none", 9, 0),
    offer("ended", 0, 99, "over"),
  ]
  expect order_at(100, items) == "ended live none"
}

test "size and age count together" {
  items = [
    offer("old", 10, 0),
    offer("new", 10, 90),
    offer("large", 1000, 90),
    offer("tie", 10, 90),
  ]
  expect order_at(100, items) == "large old new tie"
  expect order_at(200_000_000_000, [offer("small", 1, 0), offer("huge", Size.largest(), 0)])
    == "huge small"
}

test "an item may go at the end of its grace period, and not before" {
  var promised = offer("a", 1, 0, "over")
  promised.record.keep_until = second(50)
  expect order_at(each(-5, 0, 49), [promised]) == ""
  expect order_at(50, [promised]) == "a"
  expect order_at(50, []) == ""
}
