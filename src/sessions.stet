// The sessions that have ended. Each has an empty file in the basket's folder ended/.
import file_details
import io
import ./basket
import ./item { Session }

pub fn end(basket_path: Path, session: Session) {
  marker: Path = "{basket_path}/ended/{session}"
  io.create_new(marker, none).close() catch io.Error { reason: :exists, .. } {}
  io.sync_parent(marker)
}

pub fn ended(basket_path: Path) -> Set<Session> {
  Set.of(io.list_names("{basket_path}/ended").filter_map(name => Session.of(name)))
}

// Forgets the sessions that ended before `cutoff`, apart from those that still have items.
pub fn forget(basket_path: Path, cutoff: Moment, with_items: Set<Session>) {
  for session in ended(basket_path).difference(with_items) {
    marker: Path = "{basket_path}/ended/{session}"
    found = file_details.metadata(marker, false) else continue
    is_marker = found.kind is :file and found.size == 0
    if is_marker and basket.is_mine(found.user) and found.modified.moment() <= cutoff {
      io.remove(marker)
    }
  }
}
