// `keep`, which starts items' grace periods again.
part of commands

pub fn Run.keep(edit self, ids: [Id], grace: Grace) {
  for id in ids {
    match @keep_item(id, grace) {
      :restored => @complain("item {id} has already been restored")
      :unknown => @complain("there's no item {id}")
      :kept | :failed | :lost => {}
    }
  }
}

pub fn Run.keep_session(edit self, session: Session, grace: Grace) {
  var had_item = false
  for found in @contents().items {
    if found.record.session != session { continue }
    if @keep_item(found.id, grace) is :kept | :failed { had_item = true }
  }

  if not had_item { @complain("nothing from session {session} is in the basket") }
}

type Keeping = kept | failed | lost | restored | unknown

// Prints the item's new promise, or names it if that fails or it has been purged.
fn Run.keep_item(edit self, id: Id, grace: Grace) -> Keeping {
  // All that it prints is the promise of the record that it has just saved for this item.
  claim before Console.print(line) {
    last keeping.keep(entry, given) returned some(record)
      and entry.id == id
      and given == grace
      and line == display.receipt(old @local, id, record.keep_until, record.origin)
  }

  {
    if not @basket.may_use(id) { return :unknown }
    if @basket.with_entry(id, entry => keeping.keep(entry, grace)) is some(some(record)) {
      Console.print(display.receipt(@local, id, record.keep_until, record.origin))
      return :kept
    }

    gone = @basket.find(id) else return :unknown
    match gone.state {
      :held => :unknown  // Its put hadn't finished.
      :restored(_) => :restored
      :purging | :purged => {
        @complain_of_loss(gone)
        :lost
      }
    }
  } catch e {
    @complain("can't keep item {id}: {e}")
    :failed
  }
}
