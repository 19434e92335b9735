// How paths and times are printed.
import printf
import zone { Zone }
import ./item { Id, Item }
import ./location { Location }

// A file's name is anybody's text, so it mustn't add a line or a column, or steer the terminal.
pub fn path(location: Location) -> Text { printf.replace_control_chars("{location}") }

pub fn moment(local: Zone, at: Moment) -> Text { local.format("%Y-%m-%dT%H:%M:%S%:z", at) }

// `restore --at` takes this form, and tells apart things that went within one second.
pub fn exact_moment(local: Zone, at: Moment) -> Text {
  local.format("%Y-%m-%dT%H:%M:%S%.3f%:z", at)
}

pub fn size(bytes: Int) -> Text { printf.format_size(bytes, :binary) }

// The columns are the id, the status, when it was thrown away, its size, its session and its
// origin.
pub fn row(local: Zone, shown: Item, status: Str) -> Text {
  record = shown.record
  when = exact_moment(local, record.discarded)
  session = record.session else "-"
  slash = if record.traits.is_folder { "/" } else { "" }
  "{shown.id}\t{status}\t{when}\t{size(record.traits.bytes)}\t{session}\t{path(record.origin)}{slash}"
}

// What `put` prints for each item.
pub fn receipt(local: Zone, id: Id, keep_until: Moment, origin: Location) -> Text {
  "{id}\tkept until {moment(local, keep_until)}\t{path(origin)}"
}

pub fn status(local: Zone, shown: Item) -> Text {
  match shown.state {
    :held => "kept until {moment(local, shown.record.keep_until)}"
    :restored(_) => "restored"
    :purging | :purged => "purged"
  }
}
