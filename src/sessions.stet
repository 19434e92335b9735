// The sessions that have ended. Each has an empty file in the basket's folder ended/.
import io
import ./item { Session }

pub fn end(basket_path: Path, session: Session) {
  marker: Path = "{basket_path}/ended/{session}"
  io.create_new(marker, none).close() catch io.Error { reason: :exists, .. } {}
  io.sync_parent(marker)
}

pub fn ended(basket_path: Path) -> Set<Session> {
  Set.of(io.list_names("{basket_path}/ended").filter_map(name => Session.of(name)))
}
