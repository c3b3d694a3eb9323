// Moves the item at `from` to just before the one at `to`, or to the end if `to` is the size.
pub fn moved<T: Copy + Owned>(items: [T], from: Size, to: Size) -> List<T> {
  require from < items.size and to <= items.size

  var reordered: List<T> = items
  item = reordered.remove(from)
  reordered.insert(if to > from { to - 1 } else { to }, item)
  reordered
}

// Makes each move, which is an item's id and that of the one that it goes before. A page shows this
// while the moves are being saved.
pub fn after_moves<T: Copy + Owned>(
  items: [T],
  id_of: fn(T) -> Text,
  moves: [(Text, Text?)],
) -> List<T> {
  var reordered: List<T> = items
  for (id, before) in moves {
    from = reordered.find_where(item => id_of(item) == id) else continue
    to = reordered.find_where(item => id_of(item) == before) else reordered.size
    reordered = moved(reordered, from, to)
  }

  reordered
}

expect moved([1, 2, 3], 0, 2) == [2, 1, 3]
expect moved([1, 2, 3], 0, 3) == [2, 3, 1]
expect moved([1, 2, 3], 2, 0) == [3, 1, 2]
expect moved([1, 2, 3], 1, 1) == [1, 2, 3]
