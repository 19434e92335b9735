// `find`, which looks for names inside items.
part of commands

pub fn Run.find(edit self, text: Str, under: Path, session: Session?, with_history: Bool) {
  claim never uses files except [files.read, io.Folder.open_to_edit]

  query = Query(text, places.locate_following_slash(under), session)
  var matches = 0
  for found in @contents().items {
    if not query.reaches(found) { continue }
    matches += @find_in(found, query, with_history) catch e {
      @complain("can't read item {found.id}: {e}")
      0
    }
  }

  if matches == 0 { @complain("nothing in the basket matches") }
}

// Prints one item's rows, and returns how many there were.
fn Run.find_in(edit self, found: Item, query: Query, with_history: Bool) -> Size {
  if found.state is :held
      and @basket.while_held(found.id, entry => query.in_held(entry, found)) is some(findings) {
    for thing in findings.things { @print_found(found, thing) }
    for problem in findings.problems { @name_problem("read", found, problem) }
    return findings.things.size
  }

  if not with_history { return 0 }
  thing = query.in_history(found) else return 0
  gone = if found.state is :held { @basket.find(found.id) else return 0 } else { found }
  @print_found(gone, thing)
  1
}
