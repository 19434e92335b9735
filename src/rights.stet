// Whose a copy is, what may be in it, and whom a folder that's made again lets in.
import ./item { Account, Mode, Parent }

// Without set-user-ID and set-group-ID, since a copy can have another owner than its original.
pub fn mode_of_copy(mode: Mode) -> Mode {
  claim (result & 0o4000) == 0 and (result & 0o2000) == 0
  claim (result | (mode & 0o6000)) == mode

  mode & 0o1777
}

// `keeper` is whoever threw the item away. Returns none unless root makes the copy, since nobody
// else can give a file away.
pub fn owner_of_copy(original: Account, keeper: Account?, copier: Int) -> Account? {
  claim (result is none) == (copier != 0)
  claim if copier == 0 and keeper is some(patron) and patron.user != 0 {
    result?.user == patron.user
  } else {
    result is none or result == original
  }

  if copier != 0 { return none }
  if keeper is some(patron) and patron.user != 0 and patron.user != original.user {
    patron
  } else {
    original
  }
}

// Root can read anything, so what it copies from anyone else's item is held to their rights. That
// includes an item that's no account's, since a patron can make theirs so.
pub fn is_for_patron(keeper: Account?, copier: Int) -> Bool { copier == 0 and keeper?.user != 0 }

pub table Access | bits: Mode {
  read_file      | 0o4
  pass_through   | 0o1
  read_folder    | 0o5
}

pub data Permissions { owner: Int, mode: Mode, has_access_list: Bool }

// Returns true if the user has that access whatever groups they're in, since the basket doesn't
// know those. An owner can give themselves any. If it's none, it could be any user.
pub fn surely_has(user: Int?, access: Access, to: Permissions) -> Bool {
  // The kernel would agree, in the file's group or out of it.
  claim if result and to.owner != user {
    not to.has_access_list and allows(to.mode / 8 % 8, access) and allows(to.mode % 8, access)
  }

  claim if to.owner == user or (to.mode == 0o755 and not to.has_access_list) { result }

  everyone = (to.mode >> 3) & to.mode
  to.owner == user or not to.has_access_list and (everyone & access.bits) == access.bits
}

// What one octal digit of a mode allows. It's the claims' own term, and mustn't use the table
// above.
spec fn allows(digit: Int, access: Access) -> Bool {
  match access {
    :read_file => digit >= 4
    :pass_through => digit % 2 == 1
    :read_folder => digit >= 4 and digit % 2 == 1
  }
}

// Returns the mode with which the folder `now` gives nobody but its owner more than `then` did.
pub fn narrowed(now: Parent, then: Parent) -> Mode {
  // Whatever groups somebody is in, each right that they get is one that they had.
  claim every is_in_new_group: Bool {
    every is_in_old_group: Bool {
      if is_in_new_group == is_in_old_group or now.owner.group != then.owner.group {
        (rights_of(result, is_in_new_group) | rights_of(then.mode, is_in_old_group))
          == rights_of(then.mode, is_in_old_group)
      }
    }
  }

  // The mode doesn't say it all if there's a list, or if the old owner has to go by it.
  claim if not now.is_plain or not then.is_plain or now.owner.user != then.owner.user {
    (result & 0o077) == 0
  }

  claim if (then.mode & 0o1000) != 0 and (result & 0o022) != 0 { (result & 0o1000) != 0 }

  // It opens nothing, its owner loses nothing, and one that's as it was stays so.
  claim ((result | now.mode) & 0o6777) == (now.mode & 0o6777)
  claim (result & 0o700) == (now.mode & 0o700)
  claim if now.is_plain
      and then.is_plain
      and now.owner == then.owner
      and now.mode == (then.mode | 0o700) {
    result == now.mode
  }

  is_same_group = now.owner.group == then.owner.group
  is_comparable = now.is_plain
    and then.is_plain
    and now.owner.user == then.owner.user
    and (is_same_group or ((then.mode >> 3) & 0o7) == (then.mode & 0o7))
  if not is_comparable { return now.mode & 0o700 }

  // The set-group-ID bit gives each new file to the group.
  allowed = if is_same_group { then.mode } else { then.mode & 0o777 }
  mode = now.mode & (allowed | 0o1700)

  // The sticky bit takes away a right, from those who can write.
  if (mode & 0o022) == 0 { mode } else { mode | (then.mode & 0o1000) }
}

// What a mode gives somebody who isn't the owner. It's the claims' own term.
spec fn rights_of(mode: Mode, is_in_group: Bool) -> Int {
  if is_in_group { (mode >> 3) & 0o7 } else { mode & 0o7 }
}
