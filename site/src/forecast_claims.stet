// What's proved of the times that forecast.stet works out, in the words of NOTES.md.
import ../../src/board { Board, BoardTroupe }

pub spec fn is_coming(troupe: BoardTroupe, stop: Int) -> Bool {
  not troupe.is_withdrawn and match troupe.progress.position {
    :gathering => true
    :at(last) | :left(last) => last < stop
  }
}

// So a troupe has no time beyond its hold.
pub spec fn is_expected(board: Board, troupe: BoardTroupe, stop: Int) -> Bool {
  board.summary.phase is :under_way
    and troupe.progress.position is not :gathering
    and is_coming(troupe, stop)
    and (troupe.hold is not some(hold) or stop <= hold.stop)
}

// It has a time at just the stops where it's expected. None is in the past, or before an earlier
// one.
pub spec fn are_sound(times: [Moment?], board: Board, troupe: BoardTroupe, now: Moment) -> Bool {
  times.size == board.stops.size
    and (every stop, time in times { (time is not none) == is_expected(board, troupe, stop) })
    and (every stop, time in times {
      if time is some(at) {
        now <= at and every earlier in 0..stop {
          if times[earlier] is some(before) { before <= at }
        }
      }
    })
}

pub spec fn is_taken_before(board: Board, first: Size, second: Size) -> Bool {
  (front, back) =
    (board.troupes[first].progress.position.step(), board.troupes[second].progress.position.step())
  front > back or (front == back and first < second)
}

pub spec fn keeps_behind(times: [Moment?], ahead: [Moment?], board: Board) -> Bool {
  every stop, time in times {
    if time is some(at) and ahead.get(stop) is some(some(previous)) {
      at >= previous + 1m * board.summary.settings.spacing
    }
  }
}

// At each stop, `latest` is no earlier than `times`.
pub spec fn is_covered(times: [Moment?], latest: [Moment?]) -> Bool {
  every stop, time in times {
    if time is some(at) { latest.get(stop) is some(some(last)) and at <= last }
  }
}

pub spec fn should_be_overdue(board: Board, troupe: BoardTroupe, now: Moment) -> Bool {
  may_be_overdue(board, troupe) and is_late(board, troupe, now)
}

spec fn may_be_overdue(board: Board, troupe: BoardTroupe) -> Bool {
  board.summary.phase is :under_way
    and not troupe.is_withdrawn
    and troupe.hold is none
    and not troupe.progress.is_performing_rites
    and match troupe.progress.position {
      :gathering => false
      :at(stop) => stop != 0 and stop + 1 != board.stops.size
      :left(_) => true
    }
}

spec fn is_late(board: Board, troupe: BoardTroupe, now: Moment) -> Bool {
  reported = troupe.progress.reported_at else return false
  since = troupe.moved_at else reported
  minutes = match troupe.progress.position {
    :gathering => none
    :at(stop) => board.stops.get(stop).map(it => Int(it.stay))
    :left(stop) => board.stops.get(stop + 1).map(it => Int(it.walk))
  }

  minutes is some(allowed)
    and now > since + 1m * allowed + 15m
    and now > reported + 15m
    and (troupe.released_at is not some(released) or now > released + 15m)
}
