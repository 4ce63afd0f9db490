// Reordering a list, which the server does to save a move, and the page to show one at once.

// Puts the item at `from` just ahead of the one that's now at `before`, or else last. It's inline
// so that the compiler sees that an election keeps all its items, and needn't test it again.
pub inline fn move<T: Owned>(edit items: List<T>, from: Size, before: Size?) {
  to = before else items.size
  moved = items.remove(from)
  items.insert(if from < to { to - 1 } else { to }, moved)
}
