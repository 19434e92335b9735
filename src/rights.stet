// Whose a copy is, and what may be in it.
import ./item { Account, Mode }

// Without set-user-ID and set-group-ID, since a copy can have another owner than its original.
pub fn mode_of_copy(mode: Mode) -> Mode { mode & 0o1777 }

// Returns the patron that a copy is made for, if root makes it from an item that `keeper` threw
// away.
pub fn patron(keeper: Account?, copier: Int) -> Account? {
  account = try keeper
  if copier == 0 and account.user != 0 { account } else { none }
}

// Returns none unless root makes the copy, since nobody else can give a file away.
pub fn owner_of_copy(original: Account, keeper: Account?, copier: Int) -> Account? {
  if copier != 0 { return none }
  if patron(keeper, copier) is some(theirs) and theirs.user != original.user {
    theirs
  } else {
    original
  }
}

pub table Access | bits: Mode {
  read_file      | 0o4
  pass_through   | 0o1
  read_folder    | 0o5
}

pub data Permissions { owner: Int, mode: Mode, has_access_list: Bool }

// Returns true if the user has that access whatever groups they're in, since the basket doesn't
// know those. An owner can give themselves any.
pub fn surely_has(user: Int, access: Access, to: Permissions) -> Bool {
  everyone = (to.mode >> 3) & to.mode
  to.owner == user or not to.has_access_list and (everyone & access.bits) == access.bits
}
