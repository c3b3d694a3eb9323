// Questions about a board's troupes that several screens ask, so that all give the same answers.
import ../../src/board { Board, BoardTroupe }

// One that has reached the last stop still counts.
pub fn is_marching(troupe: BoardTroupe) -> Bool { not troupe.is_withdrawn }

pub fn marching(board: Board) -> List<BoardTroupe> { board.troupes.filter(is_marching) }

pub fn is_at_last_stop(board: Board, troupe: BoardTroupe) -> Bool {
  troupe.progress.position is :at(stop) and stop == board.stops.size - 1
}
