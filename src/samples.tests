// Items for the tests of the pure rules. Times are in seconds.
import ./item { Account, Id, Item, Parent, Record, Traits }
import ./location { Location }

pub fn at(path: Str) -> Location { Location.read(path) else panic("{path} isn't a location") }

pub fn second(count: Int) -> Moment { Moment.from_seconds(count) }

// `inodes` has one for each name in the path, so the last is the item's own.
pub fn sample(path: Str, inodes: [Int], discarded: Int, created: Int? = none) -> Item {
  root = Account { user: 0, group: 0 }
  record = Record {
    origin: at(path),
    parents: inodes[..inodes.size - 1].map(inode => Parent {
      inode,
      mode: 0o755,
      owner: root,
      created: none,
    }),
    traits: Traits {
      inode: inodes[inodes.size - 1],
      is_folder: true,
      bytes: 0,
      created: created.map(count => second(count)),
    },
    session: none,
    began: second(discarded),
    discarded: second(discarded),
    keep_until: second(discarded),
  }

  Item { id: Id(discarded.zero_pad(16)), record, state: :held, keeper: root }
}
