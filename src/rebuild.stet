// Works out which pieces belonged in a folder at a chosen time.
import ./item { Id, Item, Record }
import ./location { Location }

pub type Verdict =
  | belongs
  | gone_before  // It had been thrown away by then.
  | came_later   // It was made, moved or restored there afterwards.

pub data Judged { piece: Item, verdict: Verdict }

// Says of each piece whether it was at its origin at the time `at`. One that was thrown away at
// exactly that time was. The pieces have to be in time order, and include those that have been
// restored or purged, since they still show what was where.
pub fn judge(pieces: [Item], at: Moment) -> List<Judged> {
  claim result.map(one => one.piece) == pieces
  claim every one in result {
    (one.verdict is :gone_before) == (one.piece.record.discarded < at)
  }

  claim every one in result {
    if one.verdict is :belongs { is_in_time(one.piece.record, at) }
  }

  // A piece whose own times fit is only left out because of an earlier one from its path or above.
  claim every later in 0..result.size { has_reason(result, later, at) }

  // No path gets two different files, and no file belongs while it was in the basket.
  claim every later in 0..result.size {
    every earlier in 0..later { can_both_hold(result[earlier], result[later], at) }
  }

  var judged = List<Judged>()
  var witnesses = Map<Location, List<Int>>()  // Their positions in `judged`, by origin.
  for position, piece in pieces {
    invariant judged.size == position
    invariant every origin, positions in witnesses {
      every index in positions {
        0 <= index < position
          and judged[index].piece.record.origin == origin
          and is_witness(judged[index], at)
      }
    }

    invariant every index in 0..position {
      if is_witness(judged[index], at) {
        witnesses.get(judged[index].piece.record.origin) is some(positions) and positions.has(index)
      }
    }

    verdict: Verdict = if piece.record.discarded < at {
      :gone_before
    } else if piece.record.creation_time() is some(created) and created > at {
      :came_later
    } else if is_ruled_out(piece.record, judged, witnesses) {
      :came_later
    } else {
      :belongs
    }

    if verdict is :belongs or piece.state is :restored(back) and back > at {
      witnesses.get_or_insert(piece.record.origin, []).push(position)
    }

    judged.push(Judged { piece, verdict })
  }

  judged
}

// A witness is an earlier piece that says something about its path at the chosen time. Either it
// was there then, or it wasn't and has been restored since. The witnesses nearest to the piece
// decide, since it may have been restored into another folder than the one that it came from.
fn is_ruled_out(piece: Record, judged: [Judged], witnesses: Map<Location, List<Int>>) -> Bool {
  proved require every _, positions in witnesses {
    every index in positions { 0 <= index < judged.size }
  }

  claim if result {
    any origin, positions in witnesses {
      origin.names.is_prefix_of(piece.origin.names)
        and any index in positions { judged[index].rules_out(piece) }
    }
  }

  claim if witnesses.get(piece.origin) is some(positions) {
    every index in positions {
      if judged[index].rules_out(piece) { result }
    }
  }

  for depth in reverse 1..=piece.origin.depth() {
    invariant depth == piece.origin.depth()
      or if witnesses.get(piece.origin) is some(own) {
        every index in own { not judged[index].rules_out(piece) }
      }

    positions = witnesses.get(piece.origin.ancestor(depth)) else continue
    if positions.any(position => judged[position].rules_out(piece)) { return true }
    if positions.any(position => judged[position].verdict is :belongs) { return false }
  }

  false
}

// If something else had the path, the piece has come since, or it would have gone too. If the piece
// or its folder was only restored later, then it wasn't there yet.
fn Judged.rules_out(self, piece: Record) -> Bool {
  is_its_own = @piece.came_back_as(piece) or piece.was_inside(@piece.record)
  if @verdict is :belongs { return not is_its_own }

  // A restore that seems to follow the piece's put was before the clock was set back.
  is_its_own and @piece.state is :restored(back) and back <= piece.discarded
}

// The claims' own terms. They mustn't call the code above, or one slip would change both.

// It hadn't been thrown away yet, and it had been made, if the disk gave a believable time for
// that.
pub spec fn is_in_time(piece: Record, at: Moment) -> Bool {
  at <= piece.discarded
    and if piece.traits.created is some(made) { made <= at or made > piece.discarded }
}

spec fn is_witness(one: Judged, at: Moment) -> Bool {
  one.verdict is :belongs or one.piece.state is :restored(back) and at < back
}

spec fn is_same_file(a: Record, b: Record) -> Bool {
  a.traits.inode == b.traits.inode
    and if a.traits.created is some(made) and b.traits.created is some(other) { made == other }
}

spec fn has_reason(judged: [Judged], later: Int, at: Moment) -> Bool {
  one = judged.get(later) else return true
  one.verdict is :belongs
    or not is_in_time(one.piece.record, at)
    or any earlier in 0..later { is_reason(judged[earlier], one.piece.record, at) }
}

// Either something else was at the piece's path or above it, or the piece or its folder was only
// restored later.
spec fn is_reason(earlier: Judged, piece: Record, at: Moment) -> Bool {
  other = earlier.piece.record
  depth = other.origin.names.size
  if not other.origin.names.is_prefix_of(piece.origin.names) { return false }
  (inode, created, can_be_same) = if piece.parents.get(depth - 1) is some(parent) {
    (parent.inode, parent.created, other.traits.is_folder)
  } else {
    (piece.traits.inode, piece.traits.created, earlier.piece.state is :restored(_))
  }

  if earlier.verdict is :belongs {
    not (can_be_same and other.traits.inode == inode and other.traits.created == created)
  } else {
    other.traits.inode == inode and earlier.piece.state is :restored(back) and at < back
  }
}

spec fn can_both_hold(earlier: Judged, later: Judged, at: Moment) -> Bool {
  first = earlier.piece.record
  second = later.piece.record
  if later.verdict is not :belongs or first.origin != second.origin { return true }
  if earlier.verdict is :belongs { return is_same_file(first, second) }
  not (is_same_file(first, second)
    and earlier.piece.state is :restored(back)
    and first.discarded < at < back <= second.discarded)
}

// A path to restore, and what the basket knows about it.
pub data Subject {
  target: Location,
  // all that came from the target, from below it or from above it, in time order
  pieces: List<Item>,
  holders: Set<Id>,  // those from above it that have the target inside them
}

fn Subject.is_part(self, piece: Item) -> Bool { @target.covers(piece.record.origin) }

// It may have had the target in it.
fn Subject.is_lost_wrapper(self, piece: Item) -> Bool {
  piece.state.is_lost() and piece.record.is_folder_above(@target)
}

// The time that undoes the last put of any of the target. A piece that has left the basket counts
// too. Otherwise asking twice would bring back an older file, perhaps someone else's.
pub fn Subject.latest_time(self) -> Moment? {
  position = @pieces.find_last_where(piece => @is_part(piece) or @holders.has(piece.id))
    else @pieces.find_last_where(piece => @is_lost_wrapper(piece))
  last = @pieces[try position].record

  // A put may wait so long that one of its paths is restored after it has begun.
  var at = before_put(last)
  for earlier in @pieces {
    if earlier.state is :restored(back)
        and at < back <= last.discarded
        and (earlier.came_back_as(last) or last.was_inside(earlier.record)) {
      at = back
    }
  }

  at
}

// When the put began, unless the piece wasn't there yet or the clock has been set back since.
fn before_put(record: Record) -> Moment {
  // So the piece that was thrown away last is never ruled out by its own times.
  claim result <= record.discarded
  claim if record.traits.created is some(made) and made <= record.discarded { made <= result }

  began = min(record.began, record.discarded)
  if record.creation_time() is some(created) { max(began, created) } else { began }
}

pub data Plan {
  pieces: List<Item>,  // those that belong, with each folder before what goes in it
  wrappers: List<Item>,  // folders that were thrown away with the target in them, or may have been
  gone_before: Size,  // how many others in the basket had been thrown away by then
  came_later: List<Item>,  // and those that weren't there yet, oldest first
}

// Returns the folder in the basket that has the target inside it, if there is one.
pub fn Plan.holder(self) -> read Item? { @wrappers.last_where(wrapper => wrapper.state is :held) }

pub fn Subject.plan(self, at: Moment) -> Plan {
  claim is_permutation(
    result.pieces,
    judge(@pieces, at)
      .filter(one => one.verdict is :belongs)
      .map(one => one.piece)
      .filter(piece => @target.names.is_prefix_of(piece.record.origin.names)),
  )
  claim result.pieces.map(piece => piece.record.origin.names.size).is_sorted()

  // No piece in the basket is passed over in silence, unless it had been thrown away by then.
  claim every piece in @pieces {
    if piece.state is :held
        and @target.names.is_prefix_of(piece.record.origin.names)
        and at <= piece.record.discarded {
      result.pieces.has(piece) or result.came_later.has(piece)
    }
  }

  judged = judge(@pieces, at)
  belonging = judged.filter(one => one.verdict is :belongs).map(one => one.piece)
  on_offer = judged.filter(one => one.piece.state is :held and @is_part(one.piece))
  went_alone = belonging.any(piece => piece.record.origin == @target)
  Plan {
    pieces: belonging
      .filter(piece => @is_part(piece))
      .sorted_by(piece => piece.record.origin.depth()),
    wrappers: belonging.filter(
      piece => not went_alone and (@holders.has(piece.id) or @is_lost_wrapper(piece))
    ),
    gone_before: on_offer.count(one => one.verdict is :gone_before),
    came_later: on_offer.filter(one => one.verdict is :came_later).map(one => one.piece),
  }
}
