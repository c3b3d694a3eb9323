fn troupe(
  position: Position,
  is_performing_rites: Bool = false,
  is_withdrawn: Bool = false,
) -> Troupe {
  progress = Progress { position, is_performing_rites }
  Troupe { procession_id: "", name: "A troupe", kind: :performers, progress, is_withdrawn }
}

// Where the first troupe should wait, on a route of six stops.
fn wait_of(line: [Troupe], allowed: AllowedGap = 1) -> Int? {
  gap_behind(line, 0, allowed, 6)?.wait_at
}

test "a gap that's just what is allowed brings no wait, and one more stop does" {
  expect wait_of([troupe(:left(2)), troupe(:at(1))]) is none
  expect wait_of([troupe(:at(3)), troupe(:left(1))]) == 3
  expect wait_of([troupe(:at(3)), troupe(:left(1))], allowed: 2) is none
  expect wait_of([troupe(:at(0)), troupe(:gathering)], allowed: 0) == 0
}

test "a troupe on the road waits at the next temple, unless that's the last" {
  expect wait_of([troupe(:left(3)), troupe(:at(0))]) == 4
  expect wait_of([troupe(each(:left(4), :at(5))), troupe(:at(0))]) is none
}

test "only a troupe's own rites excuse it from waiting" {
  expect wait_of([troupe(:at(4), is_performing_rites: true), troupe(:at(0))]) is none
  expect wait_of([troupe(:at(4)), troupe(:at(0), is_performing_rites: true)]) == 4
}

test "nobody waits alone, or for a troupe that has withdrawn or overtaken them" {
  expect wait_of([troupe(:at(3))]) is none
  expect wait_of([troupe(:at(3)), troupe(:at(0), is_withdrawn: true), troupe(:at(2))]) is none
  expect wait_of([troupe(:at(0)), troupe(:at(4))]) is none
}
