// Works out which pieces belonged in a folder at a chosen time.
import ./item { Id, Item, Record }
import ./location { Location }

pub type Verdict =
  | belongs
  | gone_before  // It had been thrown away by then.
  | came_later   // It was made or moved there afterwards.

pub data Judged { piece: Item, verdict: Verdict }

// `earlier` was thrown away from the same path as `piece` or from one above it. If `piece` had been
// there, it would have gone too, so it has come since. The exceptions are a piece of that very
// folder, which was restored or was thrown away at the same moment, and the same file once again.
fn displaces(earlier: Item, piece: Item) -> Bool {
  if earlier.record.origin != piece.record.origin {
    return not piece.record.was_inside(earlier.record)
  }

  traits = piece.record.traits
  earlier.state is not :restored or not earlier.record.traits.matches(traits.inode, traits.created)
}

// Says of each piece whether it was at its origin at the time `at`. One that was thrown away at
// exactly that time was. The pieces have to be in time order, and include those that have been
// restored or purged, since they still show what was where.
pub fn judge(pieces: [Item], at: Moment) -> List<Judged> {
  claim result.size == pieces.size
  claim every one in result {
    if one.verdict is :belongs {
      at <= one.piece.record.discarded
        and if one.piece.record.traits.created is some(made) {
          made <= at or made > one.piece.record.discarded
        }
    }
  }

  var judged = List<Judged>()
  var occupants = Map<Location, List<Int>>()  // The positions of the pieces that belong, by origin.
  for position, piece in pieces {
    origin = piece.record.origin
    verdict: Verdict = if piece.record.discarded < at {
      :gone_before
    } else if piece.record.creation_time() is some(created) and created > at {
      :came_later
    } else if is_displaced(piece, pieces, occupants) {
      :came_later
    } else {
      :belongs
    }

    if verdict is :belongs { occupants.get_or_insert(origin, []).push(position) }
    judged.push(Judged { piece, verdict })
  }

  judged
}

fn is_displaced(piece: Item, pieces: [Item], occupants: Map<Location, List<Int>>) -> Bool {
  origin = piece.record.origin
  for depth in 1..=origin.depth() {
    positions = occupants.get(origin.ancestor(depth)) else continue
    if positions.any(position => displaces(pieces[position], piece)) { return true }
  }

  false
}

// A path to restore, and what the basket knows about it.
pub data Subject {
  target: Location,
  // all that came from the target, from below it or from above it, in time order
  pieces: List<Item>,
  holders: Set<Id>,  // those from above it that have the target inside them
}

fn Subject.is_part(self, piece: Item) -> Bool { @target.covers(piece.record.origin) }

// A purged folder can't be looked into, so it may have had the target in it.
fn Subject.is_lost_wrapper(self, piece: Item) -> Bool {
  not @is_part(piece) and piece.record.traits.is_folder and piece.state.is_lost()
}

// The time that undoes the last put of any of the target. A piece that has left the basket counts
// too. Otherwise asking twice would bring back an older file, perhaps someone else's.
pub fn Subject.latest_time(self) -> Moment? {
  position = @pieces.find_last_where(piece => @is_part(piece) or @holders.has(piece.id))
    else @pieces.find_last_where(piece => @is_lost_wrapper(piece))
  before_put(@pieces[try position].record)
}

// When the put began, unless the piece wasn't there yet or the clock has been set back since.
fn before_put(record: Record) -> Moment {
  // So the piece that was thrown away last is never ruled out by its own times.
  claim result <= record.discarded
  claim if record.traits.created is some(made) and made <= record.discarded { made <= result }

  began = min(record.began, record.discarded)
  if record.creation_time() is some(created) { max(began, created) } else { began }
}

pub data Plan {
  pieces: List<Item>,    // those that belong, with each folder before what goes in it
  wrappers: List<Item>,  // folders that were thrown away with the target in them, or may have been
  gone_before: Size,     // how many others in the basket had been thrown away by then
  came_later: Size,      // and how many weren't there yet
}

pub fn Subject.plan(self, at: Moment) -> Plan {
  judged = judge(@pieces, at)
  belonging = judged.filter(one => one.verdict is :belongs).map(one => one.piece)
  on_offer = judged.filter(one => one.piece.state is :held and @is_part(one.piece))
  went_alone = belonging.any(piece => piece.record.origin == @target)
  Plan {
    pieces: belonging
      .filter(piece => @is_part(piece))
      .sorted_by(piece => piece.record.origin.depth()),
    wrappers: belonging.filter(
      piece => not went_alone and (@holders.has(piece.id) or @is_lost_wrapper(piece))
    ),
    gone_before: on_offer.count(one => one.verdict is :gone_before),
    came_later: on_offer.count(one => one.verdict is :came_later),
  }
}
