// Works out which pieces belonged in a folder at a chosen time.
import ./item { Item, Record }
import ./location { Location }

pub type Verdict =
  | belongs
  | gone_before  // It had been thrown away by then.
  | came_later   // It was made or moved there afterwards.

pub data Judged { piece: Item, verdict: Verdict }

// Returns true if this was taken out of that very folder, and not just one with the same name.
pub fn was_inside(piece: Record, folder: Record) -> Bool {
  depth = folder.origin.depth()
  0 < depth < piece.origin.depth()
    and folder.origin.covers(piece.origin)
    and piece.parents[depth - 1].inode == folder.traits.inode
}

// `earlier` was thrown away from the same path as `piece` or from one above it. If `piece` had been
// there, it would have gone too, so it has come since. The exceptions are a piece of that very
// folder, which was restored or was thrown away at the same moment, and the same file once again.
fn displaces(earlier: Item, piece: Item) -> Bool {
  if earlier.record.origin != piece.record.origin {
    return not was_inside(piece.record, earlier.record)
  }

  earlier.state is not :restored or earlier.record.traits.inode != piece.record.traits.inode
}

// Says of each piece whether it was at its origin at the time `at`. One that was thrown away at
// exactly that time was. The pieces have to be in time order, and include those that have been
// restored or purged, since they still show what was where.
pub fn judge(pieces: [Item], at: Moment) -> List<Judged> {
  var judged = List<Judged>()
  var occupants = Map<Location, List<Int>>()  // The positions of the pieces that belong, by origin.
  for position, piece in pieces {
    origin = piece.record.origin
    verdict: Verdict = if piece.record.discarded < at {
      :gone_before
    } else if piece.record.traits.created is some(created) and created > at {
      :came_later
    } else if is_displaced(piece, pieces, occupants) {
      :came_later
    } else {
      :belongs
    }

    if verdict is :belongs { occupants.get_or_insert(origin, []).push(position) }
    judged.push(Judged { piece, verdict })
  }

  judged
}

fn is_displaced(piece: Item, pieces: [Item], occupants: Map<Location, List<Int>>) -> Bool {
  origin = piece.record.origin
  for depth in 1..=origin.depth() {
    positions = occupants.get(origin.ancestor(depth)) else continue
    if positions.any(position => displaces(pieces[position], piece)) { return true }
  }

  false
}
