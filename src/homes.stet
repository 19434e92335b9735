// A piece's homes are the folders that it was ever thrown out of, at any depth.
import ./folders { Folders, Source }
import ./identity { Identity }
import ./item { Id, Item, Record }

pub data Home {
  folder: Identity,
  left: Moment,  // when the piece was thrown out of it
  // The items that it has become since, or else those of the nearest folder above it that has any.
  went_as: List<Id>,
}

pub type Likeness = same | unsure | other

pub fn Home.compare(self, found: Identity) -> Likeness {
  claim (result is :same) == (found == @folder and found.created is not none)
  claim if result is :unsure {
    found.inode == @folder.inode and (found.created is none or @folder.created is none)
  }

  if @folder.is_surely(found) { return :same }
  if @folder.may_still_be(found, seen: @left) { :unsure } else { :other }
}

pub data Homes {
  all: List<Home>,  // from the top down, and first those in the piece's own record
  // The records of its puts from this path since the chosen time, oldest first. Its own is last.
  puts: List<Record>,
  is_binding: Bool,  // It may only go into one of them, or into a stand-in for one.
}

pub fn Homes.may_have(self, folder: Identity) -> Bool {
  @all.any(home => home.compare(folder) is not :other)
}

// Returns true if that's one of the homes itself, and can't be a stand-in for one.
pub fn Homes.has_original(self, folder: Identity) -> Bool {
  @all.any(home => home.folder.is_still(folder, seen: home.left))
}

// The user has chosen this very item, so it may go into whatever folder is there.
pub fn Homes.of_named(piece: Item) -> Homes {
  Homes { all: homes_in(piece.record, []), puts: [piece.record], is_binding: false }
}

// What the basket's records say about where its pieces have been.
pub type Past { restored_by_inode: Map<Int, List<Item>>, folders: Folders }

pub fn Past.new(items: [Item]) -> Past {
  restored = items.filter(found => found.state is :restored(_))
  Past {
    restored_by_inode: restored.group_by(found => found.record.traits.inode),
    folders: Folders(items),
  }
}

pub fn Past.homes(self, piece: Item, since: Moment, is_binding: Bool) -> Homes {
  own = piece.record
  earlier = @earlier_puts(piece)
  Homes {
    all: ([own] + earlier).flat_map(put => homes_in(put, @folders.above(put))),
    puts: earlier.filter(put => put.origin == own.origin and put.discarded >= since) + [own],
    is_binding,
  }
}

// A file that had another path is only known by its creation time.
fn Past.earlier_puts(self, piece: Item) -> List<Record> {
  if piece.state is not :held { return [] }
  traits = piece.record.traits
  same_inode = @restored_by_inode.get(traits.inode) else return []
  same_inode
    .filter(other => {
      other.came_back_as(piece.record)
        or traits.identity().is_surely(other.record.traits.identity())
    })
    .map(other => other.record)
}

// The folders that one put took a piece out of. `above` has those of them that are items too.
fn homes_in(put: Record, above: [Source]) -> List<Home> {
  sources = above.filter(source => source.discarded >= put.discarded)
  var homes = List<Home>(), went_as = List<Id>()
  for index, parent in put.parents {
    own = sources.filter(source => source.depth == index + 1)
    if not own.is_empty() { went_as = own.map(source => source.id) }
    homes.push(Home { folder: parent.identity(), left: put.discarded, went_as })
  }

  homes
}

// Returns the homes of all the items that are in the basket.
pub fn of_held(items: [Item]) -> Set<Identity> {
  past = Past(items)
  var folders = Set<Identity>()
  for piece in items {
    if piece.state is not :held { continue }
    for put in past.earlier_puts(piece) + [piece.record] {
      folders.extend(put.parents.map(parent => parent.identity()))
    }
  }

  folders
}
