// How paths and times are printed.
import printf
import system
import zone { Zone }
import ./item { Id, Item }
import ./location { Location }
import ./search { Thing }

// A file's name is anybody's text, so it mustn't add a line or a column, or steer the terminal.
pub fn path(location: Location) -> Text { printf.replace_control_chars("{location}") }

pub fn raw_path(bytes: [u8]) -> Text {
  printf.replace_control_chars(system.decode_file_name(bytes))
}

pub fn moment(local: Zone, at: Moment) -> Text { local.format("%Y-%m-%dT%H:%M:%S%:z", at) }

// `restore --at` takes this form, and tells apart things that went within one second.
pub fn exact_moment(local: Zone, at: Moment) -> Text {
  local.format("%Y-%m-%dT%H:%M:%S%.3f%:z", at)
}

pub fn size(bytes: Int) -> Text { printf.format_size(bytes, :binary) }

// The columns are the id, the status, when it was thrown away, its size, its session and its
// origin.
pub fn row(local: Zone, shown: Item, status: Str) -> Text {
  traits = shown.record.traits
  columns(local, shown, status, traits.bytes, path(shown.record.origin), traits.is_folder)
}

// The same with the thing's own size and path, and then when it was last modified.
pub fn found_row(local: Zone, holder: Item, status: Str, thing: Thing) -> Text {
  modified = thing.modified.map(at => exact_moment(local, at)) else "-"
  "{columns(local, holder, status, thing.bytes, raw_path(thing.path), thing.is_folder)}\t{modified}"
}

fn columns(local: Zone, shown: Item, status: Str, bytes: Int, place: Str, is_folder: Bool) -> Text {
  when = exact_moment(local, shown.record.discarded)
  session = shown.record.session else "-"
  slash = if is_folder { "/" } else { "" }
  "{shown.id}\t{status}\t{when}\t{size(bytes)}\t{session}\t{place}{slash}"
}

// What `put` prints for each item.
pub fn receipt(local: Zone, id: Id, keep_until: Moment, origin: Location) -> Text {
  "{id}\tkept until {moment(local, keep_until)}\t{path(origin)}"
}

pub fn status(local: Zone, shown: Item) -> Text {
  match shown.state {
    :held => "kept until {moment(local, shown.record.keep_until)}"
    :restored(_) => "restored"
    :purging | :purged => "purged"
  }
}
