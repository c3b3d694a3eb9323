// Every order of the numbers below `count`.
pub fn orders(count: Int) -> List<List<Int>> {
  if count == 0 { return [[]] }
  orders(count - 1)
    .flat_map(order => List.filled_by(count, at => order[..at] + [count - 1] + order[at..]))
}

expect orders(2) == [[1, 0], [0, 1]] and Set.of(orders(4)).size == 24
