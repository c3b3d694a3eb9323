// A marshal's own troupes. It's meant for a phone, held in one hand on a crowded street.
import calls
import icons { Icon }
import widgets/dialog
import widgets/relative_time { RelativeTime }
import ../../src/board { Board, BoardStop, BoardTroupe }
import ../../src/holds
import ../../src/model { Hold }
import ../../src/reports { CheckIn }
import ./board_facts { is_at_last_stop, is_marching }
import ./decisions
import ./forecast { Outlook, TimedBoard }
import ./layout { ProcessionLayout }
import ./server_time
import ./time_views { ExpectedNext, OverdueFlag }
import ./troupe_views { Emblem, Flags }
import ./wording

view MarshalScreen(id: Text) at "/processions/{id}/marshal" in ProcessionLayout {
  live current = await Server.board.get(id)
  live timed = TimedBoard(@current, server_time.now)
  live mine = @timed.outlooks.filter(outlook => outlook.troupe.is_mine)

  <h1 class="sr-only">"Check in"</h1>
  if @mine.is_empty() {
    <p class="empty">"You aren't the marshal of any troupe here."</p>
  }
  <div class="troupes">
    for outlook in @mine key outlook.troupe.id {
      <TroupeCard board={@current} outlook={outlook}/>
    }
  </div>
}

view TroupeCard(board: Board, outlook: Outlook) {
  troupe = outlook.troupe

  <article class="card stack">
    <div class="planned">
      <Emblem kind={troupe.kind}/>
      <h2 class="named">{troupe.name}</h2>
      <Flags troupe={troupe}/>
      <OverdueFlag outlook={outlook}/>
    </div>
    <div>
      <p class="place" role="status">{wording.place(board, troupe.progress.position)}</p>
      <ExpectedNext board={board} outlook={outlook}/>
      <p class="muted">
        if troupe.gap is some(gap) { "{wording.gap(board, gap)}. " }
        if troupe.progress.reported_at is some(at) {
          "Last report " <RelativeTime at={at} is_past={true}/> "."
        }
      </p>
    </div>
    if board.summary.phase is :planning {
      <p class="alert">"You can check in once the coordinator starts the procession."</p>
    } else if board.summary.phase is :finished {
      <p class="alert">"This procession has finished."</p>
    } else if is_marching(troupe) {
      if troupe.hold is some(hold) {
        <HoldNotice troupe_id={troupe.id} hold={hold} stop_name={board.stops[hold.stop].name}/>
      } else if troupe.gap?.wait_at is some(stop) {
        <p class="alert warning">
          "A gap is opening. You may be asked to wait at {board.stops[stop].name}."
        </p>
      }
      <Reporting board={board} troupe={troupe}/>
    }
  </article>
}

view HoldNotice(troupe_id: Text, hold: Hold, stop_name: Str) {
  <div class="hold" role="alert">
    <h3><Icon name={icons.hand}/>"Hold at {stop_name}"</h3>
    if not hold.note.is_blank() { <p>"“{hold.note}”"</p> }
    if hold.is_acknowledged {
      <p>"The coordinator knows that you've seen this. Go on when it disappears."</p>
    } else {
      <button on.click={await Server.holds.acknowledge(troupe_id, hold.id, decisions.fresh())}>
        "We'll wait"
      </button>
    }
  </div>
}

// Arriving and leaving each keep their own button, so a double tap can't do both.
view Reporting(board: Board, troupe: BoardTroupe) {
  live progress = troupe.progress
  live index = @progress.position.nearest_stop()
  live decision = calls.deciding_on(@progress)
  live is_there = @progress.position is :at(_)

  stop = board.stops.get(@index) else return

  if is_at_last_stop(board, troupe) {
    <p class="alert success">"You've reached the end of the route."</p>
  } else {
    <div class="moves">
      <button
        class.primary={not @is_there}
        disabled={@is_there}
        on.click={await send(troupe, :arrived(stop.id), @index)}
      >
        <b>"Arrived "</b><span>"at {stop.name}"</span>
      </button>
      <button
        class.primary={@is_there and troupe.hold is none}
        disabled={not @is_there}
        on.click={await send(troupe, :left(stop.id), @index + 1)}
      >
        <b>"Leaving "</b><span>{stop.name}</span>
      </button>
    </div>
  }
  if @progress.position is not :gathering {
    <button
      class="mark"
      on.click={
        await Server.reports.mark_rites(
          troupe.id,
          @decision.seen,
          not @progress.is_performing_rites,
        )
      }
    >
      <Icon name={icons.flame}/>
      if @progress.is_performing_rites { "Rites have ended" } else { "Performing rites" }
    </button>
  }
  if @index + 1 < board.stops.size {
    <SkipAhead board={board} troupe={troupe} key={@index}/>
  }
}

view SkipAhead(board: Board, troupe: BoardTroupe) {
  fn skip_to(stop: BoardStop, shown_at: Int) {
    skipped = shown_at - troupe.progress.position.stops_reached()
    detail = if skipped > 0 {
      "That skips {wording.stops(skipped)}, and can't be undone."
    } else {
      "A check-in can't be undone."
    }

    if await dialog.confirm(
      "Is {troupe.name} at {wording.numbered_stop(board, shown_at)}?",
      detail: detail,
      accept: "We're there",
    ) {
      index = board.stops.find_where(it => it.id == stop.id)
        else fail calls.not_found("That stop is no longer on the route.")
      await send(troupe, :arrived(stop.id), index)
    }
  }

  <details>
    <summary>"Missed a check-in?"</summary>
    <div class="stack">
      for index, stop in board.stops if index > troupe.progress.position.nearest_stop() {
        <button on.click={await skip_to(stop, index)}>
          "Skip to {wording.numbered_stop(board, index)}"
        </button>
      }
    </div>
  </details>
}

// `next_stop` is the one that the troupe will then be at, or heading for.
fn send(troupe: BoardTroupe, report: CheckIn, next_stop: Int) {
  var despite_hold: Text? = none
  if troupe.hold is some(hold) and next_stop > hold.stop {
    detail = "The coordinator asked you to wait, and will see that you've moved on."
    if not await dialog.confirm(
      "Leave despite the hold?",
      detail: detail,
      accept: "We had to leave",
    ) {
      return
    }

    despite_hold = hold.id
  }

  await Server.reports.check_in(troupe.id, report, despite_hold)
}
