// The procession as one temple sees it: who is here, who is coming next, and who has yet to pass.
import widgets/relative_time { RelativeTime }
import ../../src/board { Board, BoardTroupe }
import ../../src/logs { Visit }
import ./board_facts { is_marching, marching }
import ./forecast { Outlook, TimedBoard }
import ./layout { ProcessionLayout }
import ./server_time
import ./time_views { ExpectedAt, LastExpected, PlannedTime }
import ./troupe_views { Emblem, Flags }
import ./wording

// This opens at the host's own temple, and anyone on the board can look at any other.
view HostScreen(id: Text, edit stop: Text = "") at "/processions/{id}/temple" in ProcessionLayout {
  live current = await Server.board.get(id)
  live timed = TimedBoard(@current, server_time.now)
  live stops = @current.stops
  live index = @stops.find_where(it => it.id == @stop) else own_stop(@current)

  if @stops.get(@index) is some(shown) {
    <header>
      <hgroup>
        <h1>{shown.name}</h1>
        <p>"Stop {@index + 1} of {@stops.size} · {@current.summary.phase.label}"</p>
        <PlannedTime board={@current} stop={@index}/>
        <LastExpected timed={@timed} stop={@index}/>
      </hgroup>
      <select aria-label="Temple" value={shown.id} on.change={@stop = value}>
        for i, choice in @stops {
          <option value={choice.id}>
            "{i + 1}. {choice.name}{if choice.is_mine { " (yours)" } else { "" }}"
          </option>
        }
      </select>
    </header>
    <Arrivals timed={@timed} stop={@index}/>
  } else {
    <p class="empty">"The route hasn't been planned yet."</p>
  }
}

fn has_passed(troupe: BoardTroupe, stop: Int) -> Bool {
  troupe.progress.position.nearest_stop() > stop
}

fn stops_away(troupe: BoardTroupe, stop: Int) -> Int {
  stop + 1 - troupe.progress.position.stops_reached()
}

// The nearest comes first, and those that are level stay in marching order.
fn coming_to(timed: TimedBoard, stop: Int) -> List<Outlook> {
  timed.outlooks
    .filter(it => is_marching(it.troupe) and stops_away(it.troupe, stop) > 0)
    .sorted_by(it => -it.troupe.progress.position.step())
}

// Someone may host several stops, as where a procession both starts and ends. They get the first
// that a troupe has yet to pass.
fn own_stop(board: Board) -> Int {
  for index, stop in board.stops {
    if stop.is_mine and not marching(board).all(troupe => has_passed(troupe, index)) {
      return index
    }
  }

  board.stops.find_last_where(stop => stop.is_mine) else 0
}

view Arrivals(timed: TimedBoard, stop: Int) {
  live board = timed.board
  live line = timed.outlooks.filter(it => is_marching(it.troupe))
  live passed = @line.filter(it => has_passed(it.troupe, stop))
  live here = @line.filter(it => it.troupe.progress.position is :at(at) and at == stop)
  live coming = coming_to(timed, stop)
  live visits = Server.logs.at_stop(@board.summary.id, @board.stops[stop].id)

  <div class="columns">
    <section class="card stack next">
      <h2>"Coming next"</h2>
      <TroupeList
        board={@board}
        stop={stop}
        outlooks={@coming[..min(1, @coming.size)]}
        empty="Nobody else is coming."
      />
    </section>
    <section class="card stack here">
      <h2>"Here now"</h2>
      <TroupeList
        board={@board}
        stop={stop}
        outlooks={@here}
        visits={@visits else []}
        empty="Nobody is here just now."
      />
    </section>
  </div>

  // The head of a long line can come back to a temple before its tail has passed.
  if @board.stops[stop].is_mine {
    for index, other in @board.stops if other.is_mine and index != stop {
      <AlsoComing timed={timed} stop={index}/>
    }
  }
  <div class="columns">
    <section class="stack coming">
      <h2>"Yet to pass ({@coming.size})"</h2>
      <TroupeList
        board={@board}
        stop={stop}
        outlooks={@coming}
        empty="There's nobody left to come."
      />
    </section>
    <section class="stack passed">
      <h2>"Passed ({@passed.size} of {@line.size})"</h2>
      <TroupeList
        board={@board}
        stop={stop}
        outlooks={@passed}
        visits={@visits else []}
        empty="Nobody has passed yet."
      />
    </section>
  </div>
}

view AlsoComing(timed: TimedBoard, stop: Int) {
  live coming = coming_to(timed, stop)

  if @coming.first() is some(nearest) {
    <section class="card stack next">
      <h2>"Coming next to {wording.numbered_stop(timed.board, stop)}"</h2>
      <ul class="list"><TroupeRow board={timed.board} stop={stop} outlook={nearest}/></ul>
    </section>
  }
}

view TroupeList(board: Board, stop: Int, outlooks: [Outlook], empty: Str, visits: [Visit] = []) {
  if outlooks.is_empty() {
    <p class="muted">{empty}</p>
  } else {
    <ul class="list">
      for outlook in outlooks key outlook.troupe.id {
        <TroupeRow
          board={board}
          stop={stop}
          outlook={outlook}
          visit={visits.first_where(it => it.id == outlook.troupe.id)}
        />
      }
    </ul>
  }
}

view TroupeRow(board: Board, stop: Int, outlook: Outlook, visit: Visit? = none) {
  live away = stops_away(outlook.troupe, stop)

  troupe = outlook.troupe

  <li>
    <Emblem kind={troupe.kind}/>
    <div class="named">
      <b>{troupe.name}</b>
      if @away > 0 {
        <ExpectedAt board={board} outlook={outlook} stop={stop}/>
      }
      if visit is some(logged) { <span class="logged">{wording.visit(board, logged)}</span> }
      <small>
        {wording.place(board, troupe.progress.position)}
        if troupe.progress.reported_at is some(at) { " · " <RelativeTime at={at} is_past={true}/> }
      </small>
    </div>
    <Flags troupe={troupe}/>
    if @away > 0 and troupe.progress.position is not :gathering {
      <span class="badge away">"{wording.stops(@away)} away"</span>
    }
  </li>
}
