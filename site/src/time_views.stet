// How times are shown, on whichever screen.
import ../../src/board { Board }
import ./forecast
import ./wording

pub view PlannedTime(board: Board, stop: Int) {
  if forecast.planned_time(board, stop) is some(at) {
    <p class="planned-time">
      "Head planned to {if stop == 0 { "leave" } else { "arrive" }} at {wording.clock(board, at)}"
    </p>
  }
}
