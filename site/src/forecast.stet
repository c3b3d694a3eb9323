// Works out times from a board. Nothing here is sent to the server, so no time can decide a
// suggested wait, a hold or a check-in.
import ../../share/taiwan
import ../../src/board { Board, BoardTroupe }

fn start_of(board: Board) -> Moment? {
  settings = board.summary.settings
  taiwan.moment(settings.day, try settings.start)
}

// When the head is planned to arrive at a stop, or to leave it if it's the first.
pub fn planned_time(board: Board, stop: Int) -> Moment? {
  var at = try start_of(board)
  for next in 1..=stop {
    if next > 1 { at += 1m * board.stops[next - 1].stay }
    at += 1m * board.stops[next].walk
  }

  at
}

// When a troupe is due to leave the stop that it's at, or to reach the one that it's heading for.
fn due_time(board: Board, troupe: BoardTroupe, now: Moment) -> Moment? {
  match troupe.progress.position {
    :gathering => none
    :at(0) => start_of(board) else now
    :at(stop) => counted_from(troupe) + 1m * board.stops[stop].stay
    :left(stop) => counted_from(troupe) + 1m * board.stops[stop + 1].walk
  }
}

fn counted_from(troupe: BoardTroupe) -> Moment {
  troupe.moved_at else troupe.progress.reported_at else panic("a check-in is a report")
}

const grace = 15m

fn is_overdue(board: Board, troupe: BoardTroupe, now: Moment) -> Bool {
  progress = troupe.progress
  is_excused = board.summary.phase is not :under_way
    or troupe.is_withdrawn
    or troupe.hold is not none
    or progress.is_performing_rites
    or (progress.position is :at(stop) and (stop == 0 or stop == board.stops.size - 1))
  if is_excused { return false }

  // Ending rites is a report, so the last report is no earlier than that.
  due = due_time(board, troupe, now) else return false
  now > max(due, max(progress.reported_at else due, troupe.released_at else due)) + grace
}

// What to expect of one troupe. `times` has a place for every stop of the route.
pub data Outlook { times: List<Moment?>, is_overdue: Bool }

// Gives one for each troupe, in marching order.
pub fn outlooks(board: Board, now: Moment) -> List<Outlook> {
  var found = List.filled(board.troupes.size, Outlook { times: [], is_overdue: false })
  var ahead = List<Moment?>.filled(board.stops.size, none)
  places = List.filled_by(board.troupes.size, place => place)
  for place in places.sorted_by(it => -board.troupes[it].progress.position.step()) {
    troupe = board.troupes[place]
    times = times_behind(board, troupe, ahead, now)
    for stop, time in times {
      if time is not none { ahead[stop] = time }
    }

    found[place] = Outlook { times, is_overdue: is_overdue(board, troupe, now) }
  }

  found
}

// `ahead` has the time at each stop of the last troupe before this one that's expected there.
fn times_behind(board: Board, troupe: BoardTroupe, ahead: [Moment?], now: Moment) -> List<Moment?> {
  var times = List<Moment?>.filled(board.stops.size, none)
  if board.summary.phase is not :under_way or troupe.is_withdrawn { return times }
  var at = max(due_time(board, troupe, now) else return times, now)

  position = troupe.progress.position
  (first, last) = (position.stops_reached(), troupe.hold?.stop else board.stops.size - 1)
  for stop in first..=last {
    if stop > first { at += 1m * board.stops[stop - 1].stay }
    if stop > position.nearest_stop() { at += 1m * board.stops[stop].walk }
    if ahead[stop] is some(previous) {
      at = max(at, previous + 1m * board.summary.settings.spacing)
    }

    times[stop] = at
  }

  times
}

pub type LastArrival = nobody_coming | not_known | at(Moment)

pub fn last_arrival(board: Board, expected: [Outlook], stop: Int) -> LastArrival {
  if board.summary.phase is :finished { return :nobody_coming }
  var last = LastArrival.nobody_coming
  for place, troupe in board.troupes {
    if troupe.is_withdrawn or troupe.progress.position.stops_reached() > stop { continue }
    time = expected[place].times[stop] else return :not_known
    last = :at(if last is :at(latest) { max(latest, time) } else { time })
  }

  last
}
