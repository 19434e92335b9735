// Starting an item's grace period again.
import io
import ./basket { Entry }
import ./discard { Grace }
import ./item { Record }

// Returns the record with its new promise, or none if the entry has no item.
pub fn keep(entry: Entry, grace: Grace) -> Record? {
  // It moves and deletes nothing.
  claim never uses files except [files.read, io.Folder.lock, Entry.lock_record, Entry.save_record]

  // What's saved is the record of an item that was seen in this entry, with only its time changed.
  // No earlier promise is taken back.
  claim before Entry.save_record(target, saved) {
    identical(target, entry)
      and (every Entry.read(source) returned _ { identical(source, entry) })
      and last Entry.read returned some(seen)
      and seen.state is :held
      and saved == Record { ..seen.record, keep_until: saved.keep_until }
      and saved.keep_until >= seen.record.keep_until
  }

  // It only looks once it has both locks to itself.
  claim before Entry.read(_) {
    (any io.Folder.lock(folder, _, shared) returned _ {
      identical(folder, entry.folder) and not shared
    })
      and any Entry.lock_record(locked, shared) returned _ {
        identical(locked, entry) and not shared
      }
  }

  // The record that's returned has been saved, and has the whole grace period ahead of it.
  claim if succeeds and result is some(record) {
    last Entry.save_record(_, saved) returned _
      and saved == record
      and last Clock.now returned now
      and record.keep_until.micros() >= now.micros() + grace.micros()
  }

  // Unless its old time stands, it's kept for less than a second longer than was asked.
  claim if succeeds and result is some(record) {
    last Entry.read returned some(seen)
      and last Clock.now returned now
      and (record == seen.record
        or record.keep_until.micros() < now.micros() + grace.micros() + 1_000_000)
  }

  // The first lock keeps away the purger and other keeps, and the second keeps away restores.
  _lock = try entry.lock_while_held()
  _record_lock = entry.lock_record(shared: false)
  found = try entry.read()
  if found.state is not :held { return none }

  // An earlier promise can't be taken back. It's saved again even so, since the run that made it
  // may have been cut off before it was durable.
  keep_until = max(found.record.keep_until, discard.promise(Clock.now(), grace))
  record = Record { ..found.record, keep_until }
  entry.save_record(record)
  record
}
