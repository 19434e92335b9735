// Whose a copy is, and what may be in it.
import ./item { Account, Mode }

// Without set-user-ID and set-group-ID, since a copy can have another owner than its original.
pub fn mode_of_copy(mode: Mode) -> Mode {
  claim (result & 0o4000) == 0 and (result & 0o2000) == 0
  claim (result | (mode & 0o6000)) == mode

  mode & 0o1777
}

// `keeper` is whoever threw the item away. Returns none unless root makes the copy, since nobody
// else can give a file away.
pub fn owner_of_copy(original: Account, keeper: Account?, copier: Int) -> Account? {
  claim (result is none) == (copier != 0)
  claim if copier == 0 and keeper is some(patron) and patron.user != 0 {
    result?.user == patron.user
  } else {
    result is none or result == original
  }

  if copier != 0 { return none }
  if keeper is some(patron) and patron.user != 0 and patron.user != original.user {
    patron
  } else {
    original
  }
}

// Root can read anything, so what it copies from anyone else's item is held to their rights. That
// includes an item that's no account's, since a patron can make theirs so.
pub fn is_for_patron(keeper: Account?, copier: Int) -> Bool { copier == 0 and keeper?.user != 0 }

pub table Access | bits: Mode {
  read_file      | 0o4
  pass_through   | 0o1
  read_folder    | 0o5
}

pub data Permissions { owner: Int, mode: Mode, has_access_list: Bool }

// Returns true if the user has that access whatever groups they're in, since the basket doesn't
// know those. An owner can give themselves any. If it's none, it could be any user.
pub fn surely_has(user: Int?, access: Access, to: Permissions) -> Bool {
  // The kernel would agree, in the file's group or out of it.
  claim if result and to.owner != user {
    not to.has_access_list and allows(to.mode / 8 % 8, access) and allows(to.mode % 8, access)
  }

  claim if to.owner == user or (to.mode == 0o755 and not to.has_access_list) { result }

  everyone = (to.mode >> 3) & to.mode
  to.owner == user or not to.has_access_list and (everyone & access.bits) == access.bits
}

// What one octal digit of a mode allows. It's the claims' own term, and mustn't use the table
// above.
spec fn allows(digit: Int, access: Access) -> Bool {
  match access {
    :read_file => digit >= 4
    :pass_through => digit % 2 == 1
    :read_folder => digit >= 4 and digit % 2 == 1
  }
}
