// A stand-in is a folder that a restore made in place of one that had gone. It's noted in the entry
// of the piece that it was made for, before it appears. So once a folder has been seen, the answer
// to whether it's a stand-in is final.
import ./basket { Basket, StandIn }
import ./folders { Folders }
import ./identity { Identity }
import ./item { Id, Item, Parent }

// What one run has found out. Most need no more than the entries of their own pieces.
pub type StandIns { basket: read Basket, known: Map<Identity, StandIn?>, others: Others? }

pub fn StandIns.new(basket: Basket) -> StandIns { StandIns { basket, known: Map(), others: none } }

// `folder` is what's there now, where the piece's record has its parent of that depth.
pub fn StandIns.find(edit self, piece: Item, depth: Size, folder: Parent) -> StandIn? {
  if @known.get(folder.identity()) is some(answer) { return answer }
  found = noted_in(@basket, [piece.id], folder) else {
    if @others is none { @others = Others.read(@basket) }
    others = @others else panic("they've just been read")
    noted_in(@basket, others.near(piece, depth), folder)
  }

  @known[folder.identity()] = found
  found
}

fn noted_in(basket: Basket, ids: [Id], folder: Parent) -> StandIn? {
  for id in ids {
    notes = basket.with_entry(id, entry => entry.stand_ins_of(folder.owner.user)) else continue
    if notes.first_where(note => note.made.is_exactly(folder.identity())) is some(note) {
      return note
    }
  }

  none
}

type Others {
  by_origin: List<Item>,
  purged: Folders,
  unplaced: List<Id>,  // entries with no origin to go by, as a power failure can leave them
}

fn Others.read(basket: Basket) -> Others {
  items = basket.contents().items
  placed = Set.of(items.map(found => found.id))
  Others {
    by_origin: items.sorted_by(found => found.record.origin.names[..]),
    purged: Folders(items.filter(found => found.state.is_lost())),
    unplaced: basket.ids().filter(id => not placed.has(id)),
  }
}

// Returns the entries that may have a note about the piece's folder of that depth. Earlier versions
// put theirs in the entry of the purged folder itself.
fn Others.near(self, piece: Item, depth: Size) -> List<Id> {
  place = piece.record.origin.ancestor(depth)
  rest = @by_origin[@by_origin.partition_point(found => found.record.origin.names < place.names)..]
  below = rest[..rest.partition_point(found => place.covers(found.record.origin))]
  below.map(found => found.id) + @purged.above(piece.record).map(source => source.id) + @unplaced
}
