// A row that has been dropped stays there while its move is on the way to the server.
import ../../share/order

// Each move has a row's id, and that of the row that it goes ahead of, or none to go last.
pub fn with_moves<T: Owned + Copy>(
  saved: [T],
  id_of: fn(T) -> Text,
  moves: [(Text, Text?)],
) -> List<T> {
  var ordered: List<T> = copy saved
  for (id, before) in moves {
    from = ordered.find_where(it => id_of(it) == id) else continue
    next = ordered.find_where(it => id_of(it) == before)
    order.move(edit ordered, from, next)
  }

  ordered
}
