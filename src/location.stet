// Absolute paths in a single spelling, so that they can be compared and saved.
import system

// One name in a folder. Bytes that aren't UTF-8 are escaped as by `system.decode_file_name`.
pub type Name = Text where is_name(it)

fn is_name(text: Str) -> Bool {
  not text.is_empty() and text != "." and text != ".." and not text.has('/') and not text.has(0)
}

// The names that lead from the root to a file or folder.
pub data Location { names: List<Name> }

pub Location is Shown, FromText {
  fn text(self) -> Text { "/{@names.join("/")}" }

  fn read(text: Str) -> Location? {
    // These two are the halves of `location_reads_back`.
    claim if text == "/" { result is some(root) and root.names.is_empty() }
    claim every location: Location {
      if location.names.size > 0
          and text.size > 1
          and text[0] == '/'
          and text.bytes[1..].parts('/') == location.names.map(name => name.bytes) {
        result == location
      }
    }

    relative = try text.strip_prefix("/")
    var names = List<Name>()
    if not relative.is_empty() {
      for name in relative.split('/') {
        invariant names.map(done => done.bytes) + _rest.remaining() == relative.parts('/')

        names.push(try Name.of(name))
      }
    }

    Location { names }
  }
}

// The path as the disk spells it.
pub fn Location.raw_bytes(self) -> List<u8> { system.raw_name_bytes(@text()) }

// The root has a depth of 0.
pub fn Location.depth(self) -> Size { @names.size }

// Returns the folder at that depth on the way here, or this location at its own depth.
pub fn Location.ancestor(self, depth: Size) -> Location { Location { names: @names[..depth] } }

// The folders above this one, from the top down, without the root.
pub fn Location.parents(self) -> List<Location> {
  var folders = List<Location>()
  for depth in 1..@depth() { folders.push(@ancestor(depth)) }
  folders
}

pub fn Location.child(self, name: Name) -> Location { Location { names: @names + [name] } }

// Returns the folder that this is in and its name there, or none for the root.
pub fn Location.split(self) -> (Location, Name)? {
  name = try @names.last()
  (@ancestor(@depth() - 1), name)
}

// Returns true if `other` is this location or is anywhere below it.
pub fn Location.covers(self, other: Location) -> Bool {
  @depth() <= other.depth() and other.names[..@depth()] == @names
}

// Returns true if either covers the other.
pub fn Location.overlaps(self, other: Location) -> Bool { @covers(other) or other.covers(self) }

// Returns the way down from `folder`, such as a/b.
pub fn Location.relative_to(self, folder: Location) -> Text {
  require folder.covers(self)

  @names[folder.depth()..].join("/")
}

// Returns where this would be if `from` were moved to `to`.
pub fn Location.moved(self, from: Location, to: Location) -> Location {
  require from.covers(self)

  Location { names: to.names + @names[from.depth()..] }
}

// An origin is saved as its text.
pub proof fn location_reads_back(location: Location) {
  claim Location.read(location.text()) == location
}
