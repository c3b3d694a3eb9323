// Puts what's on the board into words.
import ../../share/position { Position }
import ../../share/taiwan
import ../../src/board { Board, BoardTroupe }
import ../../src/logs { Visit }
import ../../src/spacing { Gap }

pub fn stops(count: Int) -> Text { count.with_noun("stop", "stops") }

pub fn clock(board: Board, at: Moment) -> Text { taiwan.clock_text(at, board.summary.settings.day) }

// It's empty if neither time was logged.
pub fn visit(board: Board, logged: Visit) -> Text {
  [("Arrived", logged.arrived), ("Left", logged.left)]
    .filter_map(((word, at)) => some("{word} {clock(board, try at)}"))
    .join(" · ")
}

// A route can visit a temple twice, so its name alone isn't enough to choose a stop by.
pub fn numbered_stop(board: Board, stop: Int) -> Text {
  "{board.stops[stop].name} (stop {stop + 1})"
}

pub fn place(board: Board, position: Position) -> Text {
  match position {
    :gathering => "Not checked in"
    :at(stop) => "At {board.stops[stop].name}"
    :left(stop) => "On the way to {board.stops[stop + 1].name}"
  }
}

pub fn gap(board: Board, behind: Gap) -> Text {
  BoardTroupe { name, progress, .. } = board.troupes[behind.follower]
  if behind.is_overtaken {
    lead = if behind.is_too_wide { ", and is {stops(-behind.stops)} ahead" } else { "" }
    return "{name} has overtaken it{lead}"
  }

  if behind.stops > 0 { return "{name} is {stops(behind.stops)} behind" }
  if progress.position is :gathering {
    "{name} hasn't checked in either"
  } else {
    "{name} is close by"
  }
}
