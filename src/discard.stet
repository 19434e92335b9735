// Throwing things away.
import time
import ./basket { Basket, Entry }
import ./inspect
import ./item { Id, Record, Session }
import ./places

pub type Grace = Duration where it >= 0s, "can't be negative"

pub const default_grace = 168h

pub data Terms { session: Session?, grace: Grace, began: Moment }

pub table Refusal | message: LogLine {
  no_name         | "name it by its own name, and not as /, . or .."
  part_of_basket  | "it's part of the basket, or has the basket in it"
  other_disk      | "it isn't on the same file system as the basket"
  endless_grace   | "the grace period would end after the year 9999"
}

pub Refusal is Shown {
  fn text(self) -> LogLine { @message }
}

// Moves what's at `path` into the basket, and returns its id and its record.
pub fn discard(basket: Basket, path: Path, terms: Terms) -> (Id, Record) {
  // The record that's returned is the one that its entry has.
  claim if succeeds {
    last Entry.save_record(_, saved) returned _
      and saved == result.1
      and every Entry.save_record(entry, _) returned _ { entry.id == result.0 }
  }

  // The whole grace period lies between the last look at the clock and the promise.
  claim if succeeds {
    last Clock.now returned now
      and result.1.keep_until.micros() >= now.micros() + terms.grace.micros()
  }

  // The record names the place that the item is really taken from.
  claim before Entry.receive(_, record, parent, name) {
    last places.locate(asked) returned located
      and identical(asked, path)
      and record.origin == located
      and any places.open_folder(folder) returned opened {
        identical(opened, parent) and folder.names + [name] == record.origin.names
      }
  }

  if path.name() is none { fail Refusal.no_name }
  origin = places.locate(path)
  if origin.overlaps(basket.location) { fail Refusal.part_of_basket }

  (folder, name) = origin.split() else fail Refusal.no_name
  parent = places.open_folder(folder)
  parents = inspect.parents(folder, parent)
  traits = inspect.traits(parent, name)

  // Measuring a large folder takes a while, so the grace period starts after it.
  discarded = Clock.now()
  record = Record {
    origin,
    parents,
    traits,
    session: terms.session,
    began: terms.began,
    discarded,
    keep_until: promise(discarded, terms.grace),
  }

  entry = basket.new_entry()
  _lock = entry.folder.lock()
  entry.receive(record, parent, name) catch e {
    basket.remove_if_vacant(entry)
    if e.reason is :cross_device { fail Refusal.other_disk }
    fail e
  }

  (entry.id, correct_if_replaced(entry, record, terms.grace))
}

// Returns the end of the grace period. It's a whole second, so that it can be printed exactly.
pub fn promise(start: Moment, grace: Grace) -> Moment {
  claim if succeeds { result.micros() >= start.micros() + grace.micros() }
  claim if succeeds { result.micros() % 1_000_000 == 0 }

  keep_until = (start + grace).round_up(1s)
  if keep_until.ms() > time.max_millis { fail Refusal.endless_grace }
  keep_until
}

// Another file may have taken the name between the look and the rename. The origin is right for it
// too, but the rest of the record is about the earlier one.
fn correct_if_replaced(entry: Entry, take record: Record, grace: Grace) -> Record {
  if not inspect.is_another(entry.folder, basket.item_name, record.traits) { return record }
  traits = inspect.traits(entry.folder, basket.item_name)
  discarded = Clock.now()
  corrected = Record { ..record, traits, discarded, keep_until: promise(discarded, grace) }
  entry.save_record(corrected)
  corrected
}
