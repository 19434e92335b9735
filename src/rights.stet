// Who may do what with a copy.
import ./item { Mode }

// Without set-user-ID and set-group-ID, since a copy can have another owner than its original.
pub fn mode_of_copy(mode: Mode) -> Mode { mode & 0o1777 }
