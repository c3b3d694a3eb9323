// What's proved of each board that `board.get` sends. The gaps are described by the board's own
// fields, since those are what people see beside them, and without the code in spacing.stet.
import server/backend { User }
import ./board { Board }
import ./hold_claims { can_wait_at }
import ./roles { Role }
import ./spacing { latest_stop }
import ./state { State }
import ./validity { is_logged_time }

pub spec fn shows_saved_rows(board: Board, db: State, user: User, id: Text) -> Bool {
  procession = db.processions.row(id) else return false
  board.summary.phase == procession.phase
    and board.may_coordinate == (user.role >= Role.coordinator.rank())
    and board.summary.settings.allowed_gap == procession.allowed_gap
    and board.summary.settings.day == procession.day
    and board.summary.settings.start == procession.start
    and board.summary.settings.spacing == procession.spacing
    and board.stops.size == procession.stops.size
    and board.troupes.size == procession.lineup.size
    and (every index, stop in board.stops {
      saved = procession.stops[index]
      stop.id == saved.id
        and stop.name == saved.name
        and stop.is_mine == (saved.host_id == user.id)
        and stop.walk == saved.walk
        and stop.stay == saved.stay
    })
    and (every place, troupe in board.troupes {
      db.troupes.row(procession.lineup[place]) is some(saved)
        and troupe.id == procession.lineup[place]
        and troupe.number == place + 1
        and troupe.name == saved.name
        and troupe.is_mine == (saved.marshal_id == user.id)
        and troupe.is_withdrawn == saved.is_withdrawn
        and troupe.progress == saved.progress
        and is_logged_time(troupe.moved_at, saved, saved.progress.position)
        and troupe.released_at == saved.released_at
        and (procession.phase is :finished or troupe.hold == saved.hold)
    })
}

// While a procession is under way, each marching troupe but the last has a gap to the next one.
pub spec fn has_right_gap(board: Board, place: Size) -> Bool {
  line = board.troupes
  is_measured = board.summary.phase is :under_way and not line[place].is_withdrawn
  gap = line[place].gap
    else return not is_measured or every later in place + 1..line.size { line[later].is_withdrawn }

  is_measured
    and place < gap.follower < line.size
    and not line[gap.follower].is_withdrawn
    and (every between in place + 1..gap.follower { line[between].is_withdrawn })
    and gap.stops
      == latest_stop(line[place].progress.position)
        - latest_stop(line[gap.follower].progress.position)
    and gap.is_too_wide == (gap.stops.abs() > board.summary.settings.allowed_gap)
}

// The brief's rule. A wait is suggested just where the follower is too far behind and the troupe
// can wait.
pub spec fn has_right_suggestion(board: Board, place: Size) -> Bool {
  troupe = board.troupes[place]
  gap = troupe.gap else return true
  every stop: Int {
    (gap.wait_at == stop)
      == (gap.stops > board.summary.settings.allowed_gap
        and can_wait_at(stop, troupe.progress, troupe.is_withdrawn, board.stops.size))
  }
}

pub spec fn offers_right_hold(board: Board, place: Size) -> Bool {
  troupe = board.troupes[place]
  may_hold = board.may_coordinate and board.summary.phase is :under_way and troupe.hold is none
  every stop: Int {
    (troupe.may_hold_at == stop)
      == (may_hold and can_wait_at(stop, troupe.progress, troupe.is_withdrawn, board.stops.size))
  }
}

// ## Wherever the line has come apart, the board says so

// Whichever troupe is in front, a gap that spans the empty stretch is marked too wide.
pub spec fn marks_every_split(board: Board) -> Bool {
  every front in 0..board.troupes.size {
    every back in 0..board.troupes.size {
      if is_split(board, front, back) {
        any place in 0..board.troupes.size {
          spans(board, place, stop_of(board, back))
            and board.troupes[place].gap?.is_too_wide == true
        }
      }
    }
  }
}

// Two marching troupes are farther apart than is allowed, with nobody between them on the road.
spec fn is_split(board: Board, front: Size, back: Size) -> Bool {
  line = board.troupes
  board.summary.phase is :under_way
    and not line[front].is_withdrawn
    and not line[back].is_withdrawn
    and stop_of(board, front) - stop_of(board, back) > board.summary.settings.allowed_gap
    and every other in 0..line.size {
      line[other].is_withdrawn
        or not stop_of(board, back) < stop_of(board, other) < stop_of(board, front)
    }
}

spec fn stop_of(board: Board, place: Size) -> Int {
  latest_stop(board.troupes[place].progress.position)
}

spec fn is_beyond(board: Board, place: Size, stop: Int) -> Bool { stop_of(board, place) > stop }

// Just one of the troupe and its follower has got beyond the stop.
spec fn spans(board: Board, place: Size, stop: Int) -> Bool {
  board.troupes[place].gap is some(gap)
    and is_beyond(board, place, stop) != is_beyond(board, gap.follower, stop)
}

pub proof fn right_gaps_mark_every_split(board: Board) {
  require every place in 0..board.troupes.size { has_right_gap(board, place) }
  claim marks_every_split(board)

  prove every front in 0..board.troupes.size {
    every back in 0..board.troupes.size {
      if is_split(board, front, back) {
        any place in 0..board.troupes.size { spans(board, place, stop_of(board, back)) }
      }
    }
  } by {
    if is_split(board, front, back) {
      some_gap_spans(board, min(front, back), max(front, back), stop_of(board, back))
    }
  }
}

// Going from follower to follower, the line has to cross the stop somewhere.
proof fn some_gap_spans(board: Board, first: Size, last: Size, stop: Int) {
  require every place in 0..board.troupes.size { has_right_gap(board, place) }
  require board.summary.phase is :under_way and first < last < board.troupes.size
  require not board.troupes[first].is_withdrawn and not board.troupes[last].is_withdrawn
  require is_beyond(board, first, stop) != is_beyond(board, last, stop)
  claim any place in 0..board.troupes.size { spans(board, place, stop) }
  decreases last - first

  if board.troupes[first].gap is some(gap) and not spans(board, first, stop) {
    some_gap_spans(board, gap.follower, last, stop)
  }
}
