// The plain model's expected arrivals, written from NOTES.md with none of the page's code. Each
// time is defined by the ones that it follows, however often that works them out again.
import ./plain { Marching, Plain }

fn due(plain: Plain, troupe: Marching) -> Int? {
  move = try troupe.log.last()
  if move.has_left {
    return move.at + plain.minutes_of(plain.route[plain.next_stop(troupe.row)]).0
  }

  if move.stop == plain.route[0] { return plain.start else plain.now }
  move.at + plain.minutes_of(move.stop).1
}

fn has_time_at(plain: Plain, place: Int, stop: Int) -> Bool {
  row = plain.line[place].row
  not plain.is_finished
    and not row.is_withdrawn
    and 0 < plain.reached(row) <= stop
    and (row.held_at is not some(held_at) or not plain.route[..stop].has(held_at))
}

// The troupe that's taken first has the lowest.
pub fn turn(plain: Plain, place: Int) -> (Int, Bool, Int) {
  row = plain.line[place].row
  (-plain.reached(row), not row.has_left, place)
}

pub fn expected(plain: Plain, place: Int, stop: Int) -> Int? {
  if not has_time_at(plain, place, stop) { return none }
  troupe = plain.line[place]
  walk = plain.minutes_of(plain.route[stop]).0
  alone = if expected(plain, place, stop - 1) is some(before) {
    before + plain.minutes_of(plain.route[stop - 1]).1 + walk
  } else {
    max(try due(plain, troupe), plain.now) + (if troupe.row.has_left { 0 } else { walk })
  }

  previous = List
      .filled_by(plain.line.size, other => other)
      .filter(other => has_time_at(plain, other, stop) and turn(plain, other) < turn(plain, place))
      .max_by(other => turn(plain, other))
    else return alone
  max(alone, (try expected(plain, previous, stop)) + plain.spacing)
}

// The screens are read later in a minute than any step is sent, so 15 minutes are a little more.
pub fn is_overdue(plain: Plain, troupe: Marching) -> Bool {
  row = troupe.row
  if plain.is_finished or row.is_withdrawn or row.is_performing or row.held_at is not none {
    return false
  }

  if not row.has_left
      and (row.latest_stop == plain.route.first() or row.latest_stop == plain.route.last()) {
    return false
  }

  since = due(plain, troupe) else return false
  plain.now - since >= 15 and (troupe.resumed_at is not some(resumed) or plain.now - resumed >= 15)
}
