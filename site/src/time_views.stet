// How times are shown, on whichever screen.
import icons { Icon }
import locale
import ../../src/board { Board, BoardTroupe }
import ./forecast { Outlook }
import ./wording

pub view PlannedTime(board: Board, stop: Int) {
  if forecast.planned_time(board, stop) is some(at) {
    <p class="planned-time">
      "Head planned to {if stop == 0 { "leave" } else { "arrive" }} at {wording.clock(board, at)}"
    </p>
  }
}

// When a troupe that has yet to reach a stop is expected there, or else where it's held.
pub view ExpectedAt(
  board: Board,
  troupe: BoardTroupe,
  outlook: Outlook,
  stop: Int,
  names_stop: Bool = false,
) {
  if outlook.times[stop] is some(at) {
    <span class="expected">
      "Expected "
      if names_stop { "at {board.stops[stop].name} " }
      "at {wording.clock(board, at)}"
    </span>
  } else if troupe.hold is some(hold) {
    <span class="expected">"Held at {board.stops[hold.stop].name}"</span>
  }
}

pub view ExpectedNext(board: Board, troupe: BoardTroupe, outlook: Outlook) {
  live next = troupe.progress.position.stops_reached()

  if @next < board.stops.size {
    <ExpectedAt board={board} troupe={troupe} outlook={outlook} stop={@next} names_stop/>
  }
}

pub view LastExpected(board: Board, outlooks: [Outlook], stop: Int) {
  time = match forecast.last_arrival(board, outlooks, stop) {
    :nobody_coming => return
    :not_known => "Not known"
    :at(last) => wording.clock(board, last)
  }

  <p class="last-expected">
    "Last troupe expected at {board.stops[stop].name}: " <strong>{time}</strong>
  </p>
}

pub view OverdueFlag(outlook: Outlook) {
  if outlook.is_overdue {
    <span class="badge danger overdue"><Icon name={icons.clock_alert}/>"Overdue"</span>
  }
}

const most_named = 10

// The table only shows a page of troupes at a time, so the board also names them at its top. A long
// list would push the waits off a phone's screen.
pub view OverdueTroupes(board: Board, outlooks: [Outlook]) {
  live names = board.troupes.filter(it => outlooks[it.number - 1].is_overdue).map(it => it.name)
  live shown = if @names.size > most_named {
    @names[..most_named] + ["{@names.size - most_named} more"]
  } else {
    @names
  }

  if not @names.is_empty() {
    <p class="alert danger overdue-troupes">
      <Icon name={icons.clock_alert}/>"Overdue: {locale.list(@shown)}"
    </p>
  }
}
