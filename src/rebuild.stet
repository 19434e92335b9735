// Works out which pieces belonged in a folder at a chosen time.
import ./item { Id, Item, Record }
import ./location { Location }

pub type Verdict =
  | belongs
  | gone_before  // It had been thrown away by then.
  | came_later   // It was made, moved or restored there afterwards.

pub data Judged { piece: Item, verdict: Verdict }

// Says of each piece whether it was at its origin at the time `at`. One that was thrown away at
// exactly that time was. The pieces have to be in time order, and include those that have been
// restored or purged, since they still show what was where.
pub fn judge(pieces: [Item], at: Moment) -> List<Judged> {
  claim result.size == pieces.size
  claim every one in result {
    if one.verdict is :belongs {
      at <= one.piece.record.discarded
        and if one.piece.record.traits.created is some(made) {
          made <= at or made > one.piece.record.discarded
        }
    }
  }

  var judged = List<Judged>()
  var witnesses = Map<Location, List<Int>>()  // Their positions in `judged`, by origin.
  for position, piece in pieces {
    verdict: Verdict = if piece.record.discarded < at {
      :gone_before
    } else if piece.record.creation_time() is some(created) and created > at {
      :came_later
    } else if is_ruled_out(piece.record, judged, witnesses) {
      :came_later
    } else {
      :belongs
    }

    if verdict is :belongs or piece.state is :restored(back) and back > at {
      witnesses.get_or_insert(piece.record.origin, []).push(position)
    }

    judged.push(Judged { piece, verdict })
  }

  judged
}

// A witness is an earlier piece that says something about its path at the chosen time. Either it
// was there then, or it wasn't and has been restored since. The witnesses nearest to the piece
// decide, since it may have been restored into another folder than the one that it came from.
fn is_ruled_out(piece: Record, judged: [Judged], witnesses: Map<Location, List<Int>>) -> Bool {
  for depth in reverse 1..=piece.origin.depth() {
    positions = witnesses.get(piece.origin.ancestor(depth)) else continue
    if positions.any(position => judged[position].rules_out(piece)) { return true }
    if positions.any(position => judged[position].verdict is :belongs) { return false }
  }

  false
}

// If something else had the path, the piece has come since, or it would have gone too. If the piece
// or its folder was only restored later, then it wasn't there yet.
fn Judged.rules_out(self, piece: Record) -> Bool {
  is_its_own = @piece.came_back_as(piece) or piece.was_inside(@piece.record)
  if @verdict is :belongs { return not is_its_own }

  // A restore that seems to follow the piece's put was before the clock was set back.
  is_its_own and @piece.state is :restored(back) and back <= piece.discarded
}

// A path to restore, and what the basket knows about it.
pub data Subject {
  target: Location,
  // all that came from the target, from below it or from above it, in time order
  pieces: List<Item>,
  holders: Set<Id>,  // those from above it that have the target inside them
}

fn Subject.is_part(self, piece: Item) -> Bool { @target.covers(piece.record.origin) }

// A purged folder can't be looked into, so it may have had the target in it.
fn Subject.is_lost_wrapper(self, piece: Item) -> Bool {
  not @is_part(piece) and piece.record.traits.is_folder and piece.state.is_lost()
}

// The time that undoes the last put of any of the target. A piece that has left the basket counts
// too. Otherwise asking twice would bring back an older file, perhaps someone else's.
pub fn Subject.latest_time(self) -> Moment? {
  position = @pieces.find_last_where(piece => @is_part(piece) or @holders.has(piece.id))
    else @pieces.find_last_where(piece => @is_lost_wrapper(piece))
  last = @pieces[try position].record

  // A put may wait so long that one of its paths is restored after it has begun.
  var at = before_put(last)
  for earlier in @pieces {
    if earlier.state is :restored(back)
        and at < back <= last.discarded
        and (earlier.came_back_as(last) or last.was_inside(earlier.record)) {
      at = back
    }
  }

  at
}

// When the put began, unless the piece wasn't there yet or the clock has been set back since.
fn before_put(record: Record) -> Moment {
  // So the piece that was thrown away last is never ruled out by its own times.
  claim result <= record.discarded
  claim if record.traits.created is some(made) and made <= record.discarded { made <= result }

  began = min(record.began, record.discarded)
  if record.creation_time() is some(created) { max(began, created) } else { began }
}

pub data Plan {
  pieces: List<Item>,    // those that belong, with each folder before what goes in it
  wrappers: List<Item>,  // folders that were thrown away with the target in them, or may have been
  gone_before: Size,     // how many others in the basket had been thrown away by then
  came_later: Size,      // and how many weren't there yet
}

pub fn Subject.plan(self, at: Moment) -> Plan {
  judged = judge(@pieces, at)
  belonging = judged.filter(one => one.verdict is :belongs).map(one => one.piece)
  on_offer = judged.filter(one => one.piece.state is :held and @is_part(one.piece))
  went_alone = belonging.any(piece => piece.record.origin == @target)
  Plan {
    pieces: belonging
      .filter(piece => @is_part(piece))
      .sorted_by(piece => piece.record.origin.depth()),
    wrappers: belonging.filter(
      piece => not went_alone and (@holders.has(piece.id) or @is_lost_wrapper(piece))
    ),
    gone_before: on_offer.count(one => one.verdict is :gone_before),
    came_later: on_offer.count(one => one.verdict is :came_later),
  }
}
