// How paths and times are printed.
import printf
import zone { Zone }
import ./location { Location }

// A file's name is anybody's text, so it mustn't add a line or a column, or steer the terminal.
pub fn path(location: Location) -> Text { printf.replace_control_chars("{location}") }

pub fn moment(local: Zone, at: Moment) -> Text { local.format("%Y-%m-%dT%H:%M:%S%:z", at) }
