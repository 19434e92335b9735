// Whose a copy is, and what may be in it.
import ./item { Account, Mode }

// Without set-user-ID and set-group-ID, since a copy can have another owner than its original.
pub fn mode_of_copy(mode: Mode) -> Mode { mode & 0o1777 }

// `keeper` is whoever threw the item away. Returns none unless root makes the copy, since nobody
// else can give a file away.
pub fn owner_of_copy(original: Account, keeper: Account?, copier: Int) -> Account? {
  if copier != 0 { return none }
  if keeper is some(patron) and patron.user != 0 and patron.user != original.user {
    patron
  } else {
    original
  }
}

// Root can read anything, so what it copies from anyone else's item is held to their rights. That
// includes an item that's no account's, since a patron can make theirs so.
pub fn is_for_patron(keeper: Account?, copier: Int) -> Bool { copier == 0 and keeper?.user != 0 }

pub table Access | bits: Mode {
  read_file      | 0o4
  pass_through   | 0o1
  read_folder    | 0o5
}

pub data Permissions { owner: Int, mode: Mode, has_access_list: Bool }

// Returns true if the user has that access whatever groups they're in, since the basket doesn't
// know those. An owner can give themselves any. If it's none, it could be any user.
pub fn surely_has(user: Int?, access: Access, to: Permissions) -> Bool {
  everyone = (to.mode >> 3) & to.mode
  to.owner == user or not to.has_access_list and (everyone & access.bits) == access.bits
}
