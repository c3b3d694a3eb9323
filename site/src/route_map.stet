// Draws the procession along its route. Each stop, and each road between two stops, is a spot
// that's numbered by `Position.step`. The spots wind across a wide screen, and run down a narrow
// one.
import icons { Icon }
import ../../src/board { Board, BoardTroupe }
import ./board_facts { is_marching, marching }
import ./troupe_views { Emblem }

const spots_per_row = 6

// How the track between two neighboring spots is drawn.
type Stretch = clear | together | gap

fn step_of(troupe: BoardTroupe) -> Int { troupe.progress.position.step() }

fn stretch_after(board: Board, step: Int) -> Stretch {
  line = marching(board)
  ahead = line.filter(troupe => step_of(troupe) > step)
  if ahead.is_empty() or ahead.size == line.size { return :clear }
  is_in_gap = line.any(troupe => {
    gap = troupe.gap else return false
    gap.is_too_wide and (step_of(troupe) > step) != (step_of(board.troupes[gap.follower]) > step)
  })

  if is_in_gap { :gap } else { :together }
}

fn troupes_at(board: Board, step: Int) -> List<BoardTroupe> {
  board.troupes.filter(troupe => is_marching(troupe) and step_of(troupe) == step)
}

pub view RouteMap(board: Board) {
  live last_step = 2 * board.stops.size - 1

  <section class="card map" aria-label="The procession along its route">
    if not troupes_at(board, 0).is_empty() {
      <div class="gathering">
        <small class="muted">"Not checked in"</small>
        for troupe in troupes_at(board, 0) { <Marker troupe={troupe}/> }
      </div>
    }
    if board.stops.is_empty() { <p class="empty">"The route hasn't been planned yet."</p> }
    <ol>
      for step in 1..=@last_step {
        <Spot board={board} step={step} is_last={step == @last_step}/>
      }
    </ol>
    <p class="legend">
      <span><i class="together"></i>"The procession"</span>
      <span><i class="gap"></i>"Gap too wide"</span>
      <span><Icon name={icons.hourglass}/>"Should wait"</span>
      if board.summary.phase is not :finished { <span><Icon name={icons.hand}/>"Held"</span> }
      <span><Icon name={icons.flame}/>"Rites"</span>
    </p>
  </section>
}

view Spot(board: Board, step: Int, is_last: Bool) {
  live row = (step - 1) / spots_per_row
  live offset = (step - 1) % spots_per_row
  live runs_back = @row % 2 == 1
  live stop = if step % 2 == 1 { board.stops.get(step / 2) } else { none }
  live onward = stretch_after(board, step)

  // A row has three grid rows, for its troupes, its track and its names. The turns take the first
  // and the last column.
  column = 2 + (if @runs_back { spots_per_row - 1 - @offset } else { @offset })

  <li
    class="spot"
    class.back={@runs_back}
    data-step={step}
    style.grid-row-start="{3 * @row + 1}"
    style.grid-column-start="{column}"
  >
    if @stop is some(stop) { <b class="temple">{stop.name}</b> }
    <div class="track" aria-hidden="true">
      <i class={stretch_after(board, step - 1).name} class.unseen={step == 1}></i>
      if @stop is not none { <span class="hall">"{step / 2 + 1}"</span> }
      <i class="onward {@onward.name}" class.unseen={is_last}></i>
    </div>
    <div class="markers">
      for troupe in troupes_at(board, step) { <Marker troupe={troupe}/> }
    </div>
  </li>
  if @offset == spots_per_row - 1 {
    <li
      class="turn {@onward.name}"
      class.back={@runs_back}
      aria-hidden="true"
      style.grid-row-start="{3 * @row + 2}"
    ></li>
  }
}

view Marker(troupe: BoardTroupe) {
  live is_held = troupe.hold is not none
  live should_wait = troupe.gap?.wait_at is not none and not @is_held

  <span
    class="marker"
    class.held={@is_held}
    class.should-wait={@should_wait}
    class.rites={troupe.progress.is_performing_rites}
  >
    <Emblem kind={troupe.kind}/>
    <span>{troupe.name}</span>
    if troupe.progress.is_performing_rites {
      <span role="img" aria-label="Performing rites"><Icon name={icons.flame}/></span>
    }
    if @is_held {
      <span role="img" aria-label="Held"><Icon name={icons.hand}/></span>
    }
    if @should_wait {
      <span role="img" aria-label="Should wait"><Icon name={icons.hourglass}/></span>
    }
  </span>
}
