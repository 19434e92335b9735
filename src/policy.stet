// Which items the purger may take, and which it takes first.
import ./item { Item, Session }

pub fn may_purge(candidate: Item, now: Moment) -> Bool {
  candidate.state is :held and now >= candidate.record.keep_until
}

// An item with no session may belong to someone who's still there.
fn has_ended(candidate: Item, ended: Set<Session>) -> Bool {
  candidate.record.session is some(session) and ended.has(session)
}

// The space that an item takes, times how long it has taken it.
fn weight(candidate: Item, now: Moment) -> i128 {
  i128(candidate.record.traits.bytes) * i128(now.micros() - candidate.record.discarded.micros())
}

// Returns the items that may be purged, in the order to purge them: those from ended sessions
// first, and then the heaviest first. Items that tie keep their order.
pub fn queue(items: [Item], ended: Set<Session>, now: Moment) -> List<Item> {
  claim every queued in result { queued.state is :held and queued.record.keep_until <= now }
  claim every offered in items {
    if offered.state is :held and offered.record.keep_until <= now { result.has(offered) }
  }

  // Nothing is queued that wasn't offered, or more often than it was.
  claim is_permutation(
    result,
    items.filter(offered => offered.state is :held and offered.record.keep_until <= now),
  )

  // No item from a session that's still going comes before one from a session that's over.
  claim every later in 0..result.size {
    every earlier in 0..later {
      if is_over(result[later].record.session, ended) {
        is_over(result[earlier].record.session, ended)
      }
    }
  }

  // Within each of those two groups, the larger and older come first.
  claim every later in 0..result.size {
    every earlier in 0..later {
      if is_over(result[earlier].record.session, ended)
          == is_over(result[later].record.session, ended) {
        size_times_age(result[earlier], now) >= size_times_age(result[later], now)
      }
    }
  }

  items
    .filter(offered => may_purge(offered, now))
    .sorted_by(offered => (not has_ended(offered, ended), -weight(offered, now)))
}

// The claims' own terms. They mustn't call the code above, or one slip would change both.
spec fn is_over(session: Session?, ended: Set<Session>) -> Bool {
  any name in ended { session == name }
}

spec fn size_times_age(queued: Item, now: Moment) -> Int {
  queued.record.traits.bytes * (now.micros() - queued.record.discarded.micros())
}
