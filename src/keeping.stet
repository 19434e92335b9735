// Starting an item's grace period again.
import ./basket { Entry }
import ./discard { Grace }
import ./item { Record }

// Returns the record with its new promise, or none if the entry has no item.
pub fn keep(entry: Entry, grace: Grace) -> Record? {
  // The first lock keeps away the purger and other keeps, and the second keeps away restores.
  _lock = try entry.lock_while_held()
  _record_lock = entry.lock_record(shared: false)
  found = try entry.read()
  if found.state is not :held { return none }

  // An earlier promise can't be taken back. It's saved again even so, since the run that made it
  // may have been cut off before it was durable.
  keep_until = max(found.record.keep_until, discard.promise(Clock.now(), grace))
  record = Record { ..found.record, keep_until }
  entry.save_record(record)
  record
}
