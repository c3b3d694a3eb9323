// Works out times from a board. Nothing here is sent to the server, so no time can decide a
// suggested wait, a hold or a check-in.
import ../../share/taiwan
import ../../src/board { Board }

fn start_of(board: Board) -> Moment? {
  settings = board.summary.settings
  taiwan.moment(settings.day, try settings.start)
}

// When the head is planned to arrive at a stop, or to leave it if it's the first.
pub fn planned_time(board: Board, stop: Int) -> Moment? {
  var at = try start_of(board)
  for next in 1..=stop {
    if next > 1 { at += 1m * board.stops[next - 1].stay }
    at += 1m * board.stops[next].walk
  }

  at
}
