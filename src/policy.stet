// Which items the purger may take, and which it takes first.
import ./item { Item, Session }

pub fn may_purge(candidate: Item, now: Moment) -> Bool {
  candidate.state is :held and now >= candidate.record.keep_until
}

// An item with no session may belong to someone who's still there.
fn has_ended(candidate: Item, ended: Set<Session>) -> Bool {
  candidate.record.session is some(session) and ended.has(session)
}

// The space that an item takes, times how long it has taken it.
fn weight(candidate: Item, now: Moment) -> i128 {
  i128(candidate.record.traits.bytes) * i128(now.micros() - candidate.record.discarded.micros())
}

// Returns the items that may be purged, in the order to purge them: those from ended sessions
// first, and then the heaviest first. Items that tie keep their order.
pub fn queue(items: [Item], ended: Set<Session>, now: Moment) -> List<Item> {
  claim every queued in result { queued.state is :held and queued.record.keep_until <= now }
  claim every offered in items {
    if offered.state is :held and offered.record.keep_until <= now { result.has(offered) }
  }

  // No item from a session that's still going comes before one from a session that's over.
  claim every later in 0..result.size {
    every earlier in 0..later {
      if has_ended(result[later], ended) { has_ended(result[earlier], ended) }
    }
  }

  items
    .filter(offered => may_purge(offered, now))
    .sorted_by(offered => (not has_ended(offered, ended), -weight(offered, now)))
}
