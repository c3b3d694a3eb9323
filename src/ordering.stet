// Moves the item at `from` to just before the one at `to`, or to the end if `to` is the size.
pub fn moved<T: Copy + Owned>(items: [T], from: Size, to: Size) -> List<T> {
  require from < items.size and to <= items.size

  var reordered: List<T> = items
  item = reordered.remove(from)
  reordered.insert(if to > from { to - 1 } else { to }, item)
  reordered
}

expect moved([1, 2, 3], 0, 2) == [2, 1, 3]
expect moved([1, 2, 3], 0, 3) == [2, 3, 1]
expect moved([1, 2, 3], 2, 0) == [3, 1, 2]
expect moved([1, 2, 3], 1, 1) == [1, 2, 3]
