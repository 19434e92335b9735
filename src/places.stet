// Connects locations to the disk.
import io
import system
import ./location { Location, Name }

// Returns the location of a path that a user typed, which needn't exist. Links on the way are
// resolved, but a link in the last name is not.
pub fn locate(path: Path) -> Location {
  (folder, name) = split(path) else return real_location(path)
  locate_folder(folder).child(name)
}

// The same, but a link to a folder means that folder if it's typed with a final slash.
pub fn locate_following_slash(path: Path) -> Location {
  if not ends_in_slash(path) { return locate(path) }

  // A link that can't be followed, as in a loop, is still a link.
  leads_to = io.stat(path) catch e {
    if e.reason is not :link | :invalid | :denied { fail e }
    none
  }

  if leads_to?.kind == :folder { real_location(path) } else { locate(path) }
}

pub fn ends_in_slash(path: Path) -> Bool { path.display().ends_with("/") }

fn locate_folder(path: Path) -> Location {
  if io.stat(path) is not none { return real_location(path) }
  (folder, name) = split(path) else fail io.error(path, :missing)
  locate_folder(folder).child(name)
}

// Returns none for a path that ends in no name of its own, such as / or a/.. does.
fn split(path: Path) -> (Path, Name)? {
  name = try Name.of(system.decode_file_name((try path.name()).bytes))
  (path.parent() else ".", name)
}

// Returns the location of something that exists, with every link resolved.
pub fn real_location(path: Path) -> Location {
  Location.read(io.real_path(path)) else fail io.error(path, :invalid)
}

// Opens a folder without following any link. A location had none when it was recorded, so one that
// is there now may have been planted to send a restore somewhere else.
pub fn open_folder(folder: Location) -> io.Folder {
  root = io.Folder.open_to_edit("/")
  if folder.depth() == 0 { root } else { root.subfolder(folder.names.join("/")) }
}
