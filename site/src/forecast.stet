// Works out times from a board. Nothing here is sent to the server, so no time can decide a
// suggested wait, a hold or a check-in.
import ../../share/taiwan
import ../../src/board { Board, BoardTroupe }
import ./board_facts { is_at_last_stop, is_marching }
import ./forecast_claims {
  are_sound, is_coming, is_covered, is_taken_before, keeps_behind, should_be_overdue,
}

fn start_of(board: Board) -> Moment? {
  settings = board.summary.settings
  taiwan.moment(settings.day, try settings.start)
}

// When the head is planned to arrive at a stop, or to leave it if it's the first.
pub fn planned_time(board: Board, stop: Int) -> Moment? {
  var at = try start_of(board)
  for next in 1..=stop {
    if next > 1 { at += 1m * board.stops[next - 1].stay }
    at += 1m * board.stops[next].walk
  }

  at
}

// When a troupe is due to leave the stop that it's at, or to reach the one that it's heading for.
fn due_time(board: Board, troupe: BoardTroupe, now: Moment) -> Moment? {
  match troupe.progress.position {
    :gathering => none
    :at(0) => start_of(board) else now
    :at(stop) => counted_from(troupe) + 1m * board.stops[stop].stay
    :left(stop) => counted_from(troupe) + 1m * board.stops[stop + 1].walk
  }
}

fn counted_from(troupe: BoardTroupe) -> Moment {
  reported_at = troupe.progress.reported_at else panic("a check-in is a report")
  troupe.moved_at else reported_at
}

const grace = 15m

fn is_overdue(board: Board, troupe: BoardTroupe, now: Moment) -> Bool {
  claim result == should_be_overdue(board, troupe, now)

  progress = troupe.progress
  is_excused = board.summary.phase is not :under_way
    or not is_marching(troupe)
    or troupe.hold is not none
    or progress.is_performing_rites
    or progress.position is :at(0)
    or is_at_last_stop(board, troupe)
  if is_excused { return false }

  // Ending rites is a report, so the last report is no earlier than that.
  due = due_time(board, troupe, now) else return false
  now > max(due, max(progress.reported_at else due, troupe.released_at else due)) + grace
}

// A troupe, and what to expect of it. `times` has a place for every stop of the route.
pub data Outlook { troupe: BoardTroupe, times: List<Moment?>, is_overdue: Bool }

// A board, with an outlook for each of its troupes in marching order.
pub type TimedBoard { pub readonly board: Board, pub readonly outlooks: List<Outlook> }
  claim @outlooks.size == @board.troupes.size
  claim every place, outlook in @outlooks { outlook.troupe == @board.troupes[place] }

pub fn TimedBoard.new(board: Board, now: Moment) -> TimedBoard {
  TimedBoard { board, outlooks: outlooks(board, now) }
}

fn outlooks(board: Board, now: Moment) -> List<Outlook> {
  claim result.size == board.troupes.size
  claim every place, troupe in board.troupes { result[place].troupe == troupe }
  claim every place, troupe in board.troupes { are_sound(result[place].times, board, troupe, now) }

  claim every place, troupe in board.troupes {
    result[place].is_overdue == should_be_overdue(board, troupe, now)
  }

  claim every first in 0..result.size {
    every second in 0..result.size {
      if is_taken_before(board, first, second) {
        keeps_behind(result[second].times, result[first].times, board)
      }
    }
  }

  var found = board.troupes.map(troupe => Outlook { troupe, times: [], is_overdue: false })
  var ahead = List<Moment?>.filled(board.stops.size, none)
  order = farthest_first(board)
  for done, place in order {
    invariant found.size == board.troupes.size and ahead.size == board.stops.size
    invariant every other, outlook in found { outlook.troupe == board.troupes[other] }
    invariant every taken in order[..done] {
      are_sound(found[taken].times, board, board.troupes[taken], now)
        and found[taken].is_overdue == should_be_overdue(board, board.troupes[taken], now)
    }

    invariant every taken in order[..done] { is_covered(found[taken].times, ahead) }
    invariant every later in 0..done {
      every earlier in 0..later {
        keeps_behind(found[order[later]].times, found[order[earlier]].times, board)
      }
    }

    troupe = board.troupes[place]
    times = times_behind(board, troupe, ahead, now)
    ahead = List.filled_by(ahead.size, stop => if times[stop] is none {
      ahead[stop]
    } else {
      times[stop]
    })

    found[place] = Outlook { troupe, times, is_overdue: is_overdue(board, troupe, now) }
  }

  found
}

// The troupes' places in the marching order.
fn farthest_first(board: Board) -> List<Size> {
  claim result.size == board.troupes.size
  claim every place in result { place < board.troupes.size }
  claim every place in 0..board.troupes.size { result.has(place) }
  claim every later in 0..result.size {
    every earlier in 0..later { is_taken_before(board, result[earlier], result[later]) }
  }

  places = List<Size>.filled_by(board.troupes.size, place => place)
  places.sorted_by(place => (-board.troupes[place].progress.position.step(), place))
}

// `ahead` has the time at each stop of the last troupe before this one that's expected there.
fn times_behind(board: Board, troupe: BoardTroupe, ahead: [Moment?], now: Moment) -> List<Moment?> {
  claim are_sound(result, board, troupe, now) and keeps_behind(result, ahead, board)

  var times = List<Moment?>.filled(board.stops.size, none)
  if board.summary.phase is not :under_way or not is_marching(troupe) { return times }
  var at = max(due_time(board, troupe, now) else return times, now)

  position = troupe.progress.position
  (first, last) = (position.stops_reached(), troupe.hold?.stop else board.stops.size - 1)
  for stop in first..=last {
    if stop > first { at += 1m * board.stops[stop - 1].stay }
    if stop > position.nearest_stop() { at += 1m * board.stops[stop].walk }
    if ahead[stop] is some(previous) {
      at = max(at, previous + 1m * board.summary.settings.spacing)
    }

    times[stop] = at
  }

  times
}

pub type LastArrival = nobody_coming | not_known | at(Moment)

pub fn TimedBoard.last_arrival(self, stop: Size) -> LastArrival {
  require @outlooks.all(outlook => stop < outlook.times.size)
  claim (result is :nobody_coming)
    == (@board.summary.phase is :finished
      or every troupe in @board.troupes { not is_coming(troupe, stop) })
  claim if result is :not_known {
    any outlook in @outlooks {
      is_coming(outlook.troupe, stop) and outlook.times[stop] is none
    }
  }

  claim if result is :at(last) {
    (any outlook in @outlooks {
      is_coming(outlook.troupe, stop) and outlook.times[stop] == last
    })
      and every outlook in @outlooks {
        if is_coming(outlook.troupe, stop) { outlook.times[stop] is some(time) and time <= last }
      }
  }

  if @board.summary.phase is :finished { return :nobody_coming }
  var last = LastArrival.nobody_coming
  for place, outlook in @outlooks {
    invariant every earlier in @outlooks[..place] {
      if is_coming(earlier.troupe, stop) {
        earlier.times[stop] is some(time) and last is :at(latest) and time <= latest
      }
    }

    invariant last is :nobody_coming
      or last is :at(latest) and any earlier in @outlooks[..place] {
        is_coming(earlier.troupe, stop) and earlier.times[stop] == latest
      }

    troupe = outlook.troupe
    if not is_marching(troupe) or troupe.progress.position.stops_reached() > stop { continue }
    time = outlook.times[stop] else return :not_known
    last = :at(if last is :at(latest) { max(latest, time) } else { time })
  }

  last
}
