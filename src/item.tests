import ./location { Name }

// A generated Record would seldom have one parent for each folder, so it's built from its parts.
test "a record reads back as it was saved" (
  folders: List<(Name, Parent)>,
  name: Name,
  traits: Traits,
  session: Session?,
  times: [Moment; 3],
) {
  record = Record {
    origin: Location { names: folders.map(folder => folder.0) + [name] },
    parents: folders.map(folder => folder.1),
    traits,
    session,
    began: times[0],
    discarded: times[1],
    keep_until: times[2],
  }

  expect json.decode_saved<Record>(json.encode(record)) == record
}
