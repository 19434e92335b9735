// The commands that look inside items.
part of commands

fn Run.print_found(self, holder: Item, thing: Thing) {
  Console.print(display.found_row(@local, holder, display.status(@local, holder), thing))
}

fn Run.name_problem(edit self, verb: Str, holder: Item, problem: Problem) {
  @complain("can't {verb} {display.raw_path(problem.path)} in item {holder.id}: {problem.reason}")
}

pub fn Run.find(edit self, text: Str, under: Path, session: Session?, with_history: Bool) {
  query = Query(text, places.locate_following_slash(under), session)
  var matches = 0
  for found in @contents().items {
    if not query.reaches(found) { continue }
    matches += @find_in(found, query, with_history) catch e {
      @complain("can't read item {found.id}: {e}")
      0
    }
  }

  if matches == 0 { @complain("nothing in the basket matches") }
}

// Prints one item's rows, and returns how many there were.
fn Run.find_in(edit self, found: Item, query: Query, with_history: Bool) -> Size {
  if found.state is :held
      and @basket.while_held(found.id, entry => query.in_held(entry, found)) is some(findings) {
    for thing in findings.things { @print_found(found, thing) }
    for problem in findings.problems { @name_problem("read", found, problem) }
    return findings.things.size
  }

  if not with_history { return 0 }
  thing = query.in_history(found) else return 0
  gone = if found.state is :held { @basket.find(found.id) else return 0 } else { found }
  @print_found(gone, thing)
  1
}
