// The procession as one temple sees it: who is here, who is coming next, and who has yet to pass.
import widgets/relative_time { RelativeTime }
import ../../src/board { Board, BoardTroupe }
import ../../src/clock
import ../../src/logs { Visit }
import ./forecast { Outlook }
import ./layout { ProcessionLayout }
import ./server_time { server_time }
import ./time_views { ExpectedAt, LastExpected, PlannedTime }
import ./troupe_views { Emblem, Flags }
import ./wording

// This opens at the host's own temple, and anyone on the board can look at any other.
view HostScreen(id: Text, edit stop: Text = "") at "/processions/{id}/temple" in ProcessionLayout {
  live current = await Server.board.get(id)
  live heard = await Server.clock.now()
  live outlooks = forecast.outlooks(@current, server_time(@heard))
  live stops = @current.stops
  live index = @stops.find_where(it => it.id == @stop) else own_stop(@current)

  if @stops.get(@index) is some(shown) {
    <header>
      <hgroup>
        <h1>{shown.name}</h1>
        <p>"Stop {@index + 1} of {@stops.size} · {@current.summary.phase.label}"</p>
        <PlannedTime board={@current} stop={@index}/>
        <LastExpected board={@current} outlooks={@outlooks} stop={@index}/>
      </hgroup>
      <select aria-label="Temple" value={shown.id} on.change={@stop = value}>
        for i, choice in @stops {
          <option value={choice.id}>
            "{i + 1}. {choice.name}{if choice.is_mine { " (yours)" } else { "" }}"
          </option>
        }
      </select>
    </header>
    <Arrivals board={@current} outlooks={@outlooks} stop={@index}/>
  } else {
    <p class="empty">"The route hasn't been planned yet."</p>
  }
}

fn marching(board: Board) -> List<BoardTroupe> {
  board.troupes.filter(troupe => not troupe.is_withdrawn)
}

fn has_passed(troupe: BoardTroupe, stop: Int) -> Bool {
  troupe.progress.position.nearest_stop() > stop
}

fn stops_away(troupe: BoardTroupe, stop: Int) -> Int {
  stop + 1 - troupe.progress.position.stops_reached()
}

// The nearest comes first, and those that are level stay in marching order.
fn coming_to(board: Board, stop: Int) -> List<BoardTroupe> {
  marching(board)
    .filter(troupe => stops_away(troupe, stop) > 0)
    .sorted_by(troupe => -troupe.progress.position.step())
}

// Someone may host several stops, as where a procession both starts and ends. They get the first
// that a troupe has yet to pass.
fn own_stop(board: Board) -> Int {
  for index, stop in board.stops {
    if stop.is_mine and not marching(board).all(troupe => has_passed(troupe, index)) {
      return index
    }
  }

  board.stops.find_last_where(stop => stop.is_mine) else 0
}

view Arrivals(board: Board, outlooks: [Outlook], stop: Int) {
  live troupes = marching(board)
  live passed = @troupes.filter(troupe => has_passed(troupe, stop))
  live here = @troupes.filter(troupe => troupe.progress.position is :at(at) and at == stop)
  live coming = coming_to(board, stop)
  live visits = Server.logs.at_stop(board.summary.id, board.stops[stop].id)

  <div class="columns">
    <section class="card stack next">
      <h2>"Coming next"</h2>
      <TroupeList
        board={board}
        outlooks={outlooks}
        stop={stop}
        troupes={@coming[..min(1, @coming.size)]}
        empty="Nobody else is coming."
      />
    </section>
    <section class="card stack here">
      <h2>"Here now"</h2>
      <TroupeList
        board={board}
        outlooks={outlooks}
        stop={stop}
        troupes={@here}
        visits={@visits else []}
        empty="Nobody is here just now."
      />
    </section>
  </div>

  // The head of a long line can come back to a temple before its tail has passed.
  if board.stops[stop].is_mine {
    for index, other in board.stops if other.is_mine and index != stop {
      <AlsoComing board={board} outlooks={outlooks} stop={index}/>
    }
  }
  <div class="columns">
    <section class="stack coming">
      <h2>"Yet to pass ({@coming.size})"</h2>
      <TroupeList
        board={board}
        outlooks={outlooks}
        stop={stop}
        troupes={@coming}
        empty="There's nobody left to come."
      />
    </section>
    <section class="stack passed">
      <h2>"Passed ({@passed.size} of {@troupes.size})"</h2>
      <TroupeList
        board={board}
        outlooks={outlooks}
        stop={stop}
        troupes={@passed}
        visits={@visits else []}
        empty="Nobody has passed yet."
      />
    </section>
  </div>
}

view AlsoComing(board: Board, outlooks: [Outlook], stop: Int) {
  live coming = coming_to(board, stop)

  if @coming.first() is some(nearest) {
    <section class="card stack next">
      <h2>"Coming next to {wording.numbered_stop(board, stop)}"</h2>
      <ul class="list">
        <TroupeRow
          board={board}
          troupe={nearest}
          outlook={outlooks[nearest.number - 1]}
          stop={stop}
        />
      </ul>
    </section>
  }
}

view TroupeList(
  board: Board,
  outlooks: [Outlook],
  stop: Int,
  troupes: [BoardTroupe],
  empty: Str,
  visits: [Visit] = [],
) {
  if troupes.is_empty() {
    <p class="muted">{empty}</p>
  } else {
    <ul class="list">
      for troupe in troupes {
        <TroupeRow
          board={board}
          troupe={troupe}
          outlook={outlooks[troupe.number - 1]}
          stop={stop}
          visit={visits.first_where(it => it.id == troupe.id)}
        />
      }
    </ul>
  }
}

view TroupeRow(
  board: Board,
  troupe: BoardTroupe,
  outlook: Outlook,
  stop: Int,
  visit: Visit? = none,
) {
  live away = stops_away(troupe, stop)

  <li>
    <Emblem kind={troupe.kind}/>
    <div class="named">
      <b>{troupe.name}</b>
      if @away > 0 {
        <ExpectedAt board={board} troupe={troupe} outlook={outlook} stop={stop}/>
      }
      if visit is some(logged) { <span class="logged">{wording.visit(board, logged)}</span> }
      <small>
        {wording.place(board, troupe.progress.position)}
        if troupe.progress.reported_at is some(at) { " · " <RelativeTime at={at} is_past={true}/> }
      </small>
    </div>
    <Flags troupe={troupe}/>
    if @away > 0 and troupe.progress.position is not :gathering {
      <span class="badge away">"{wording.stops(@away)} away"</span>
    }
  </li>
}
