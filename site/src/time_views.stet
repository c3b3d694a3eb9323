// How times are shown, on whichever screen.
import icons { Icon }
import locale
import ../../src/board { Board }
import ./forecast { Outlook, TimedBoard }
import ./wording

pub view PlannedTime(board: Board, stop: Int) {
  if forecast.planned_time(board, stop) is some(at) {
    <p class="planned-time">
      "Head planned to {if stop == 0 { "leave" } else { "arrive" }} at {wording.clock(board, at)}"
    </p>
  }
}

// When a troupe that has yet to reach a stop is expected there, or else where it's held.
pub view ExpectedAt(board: Board, outlook: Outlook, stop: Int, names_stop: Bool = false) {
  if outlook.times[stop] is some(at) {
    <span class="expected">
      "Expected "
      if names_stop { "at {board.stops[stop].name} " }
      "at {wording.clock(board, at)}"
    </span>
  } else if outlook.troupe.hold is some(hold) {
    <span class="expected">"Held at {board.stops[hold.stop].name}"</span>
  }
}

pub view ExpectedNext(board: Board, outlook: Outlook) {
  live next = outlook.troupe.progress.position.stops_reached()

  if @next < board.stops.size {
    <ExpectedAt board={board} outlook={outlook} stop={@next} names_stop/>
  }
}

pub view LastExpected(timed: TimedBoard, stop: Int) {
  time = match timed.last_arrival(stop) {
    :nobody_coming => return
    :not_known => "Not known"
    :at(last) => wording.clock(timed.board, last)
  }

  <p class="last-expected">
    "Last troupe expected at {timed.board.stops[stop].name}: " <strong>{time}</strong>
  </p>
}

pub view OverdueFlag(outlook: Outlook) {
  if outlook.is_overdue {
    <span class="badge danger overdue"><Icon name={icons.clock_alert}/>"Overdue"</span>
  }
}

const most_named = 10

// The table only shows a page of troupes at a time, so the board also names them at its top. A long
// list would push the waits off a phone's screen.
pub view OverdueTroupes(timed: TimedBoard) {
  live names =
    timed.outlooks.filter_map(it => if it.is_overdue { some(it.troupe.name) } else { none })
  live shown = if @names.size > most_named {
    @names[..most_named] + ["{@names.size - most_named} more"]
  } else {
    @names
  }

  if not @names.is_empty() {
    <p class="alert danger overdue-troupes">
      <Icon name={icons.clock_alert}/>"Overdue: {locale.list(@shown)}"
    </p>
  }
}
