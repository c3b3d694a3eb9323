// The whole procession at a glance.
import locale
import ../../src/board { Board }
import ./board_facts { is_at_last_stop, marching }
import ./forecast { TimedBoard }
import ./layout { ProcessionLayout }
import ./procession_views { PhaseBadge, SettingsEditor }
import ./route_map { RouteMap }
import ./server_time
import ./time_views { LastExpected, OverdueTroupes }
import ./troupe_table { TroupeTable }
import ./waits { Waits }
import ./wording

view BoardScreen(id: Text) at "/processions/{id}" in ProcessionLayout {
  live current = await Server.board.get(id)
  live timed = TimedBoard(@current, server_time.now)

  <header>
    <hgroup>
      <h1>"The board"</h1>
      <p>
        "{locale.date(@current.summary.settings.day, :full)} "
        <PhaseBadge phase={@current.summary.phase}/>
      </p>
      if not @current.stops.is_empty() {
        <LastExpected timed={@timed} stop={@current.stops.size - 1}/>
      }
    </hgroup>
    <Figures board={@current}/>
  </header>
  <OverdueTroupes timed={@timed}/>
  <div class="overview">
    if @current.summary.phase is :under_way { <Waits board={@current}/> }
    <RouteMap board={@current}/>
  </div>
  <section>
    <h2>"Marching order"</h2>
    <TroupeTable timed={@timed}/>
  </section>
}

view Figures(board: Board) {
  live line = marching(board)
  live reached = @line.map(troupe => troupe.progress.position.stops_reached())
  live arrived = @line.count(troupe => is_at_last_stop(board, troupe))
  var is_editing = false

  <dl class="figures">
    <div>
      <dt>"Head to tail"</dt>
      <dd>{wording.stops((@reached.max() else 0) - (@reached.min() else 0))}</dd>
    </div>
    <div>
      <dt>"Gaps too wide"</dt>
      <dd>"{@line.count(troupe => troupe.gap?.is_too_wide == true)}"</dd>
    </div>
    <div><dt>"At the finish"</dt><dd>"{@arrived} of {@line.size}"</dd></div>
    <div>
      <dt>
        "Allowed gap "
        if board.may_coordinate and board.summary.phase is not :finished {
          <button class="link" on.click={@is_editing = true}>"Change"</button>
        }
      </dt>
      <dd>{wording.stops(board.summary.settings.allowed_gap)}</dd>
    </div>
  </dl>
  if @is_editing {
    <SettingsEditor summary={board.summary} on.close={@is_editing = false}/>
  }
}
