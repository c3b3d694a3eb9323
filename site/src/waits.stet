// What needs the coordinator's attention: the gaps that are too wide, and the holds.
import icons { Icon }
import locale
import widgets/relative_time { RelativeTime }
import ../../src/board { Board, BoardTroupe }
import ../../src/holds
import ../../src/model { Hold }
import ../../src/spacing { Gap }
import ./board_facts { is_at_last_stop, marching }
import ./decisions
import ./everyone_buttons { EveryoneButtons }
import ./troupe_views { Emblem }
import ./wording

pub view Waits(board: Board) {
  live pressing =
    board.troupes.filter(troupe => troupe.hold is not none or troupe.gap?.is_too_wide == true)
  live standing = board.troupes.filter_map(troupe => troupe.hold)
  live acknowledged = @standing.count(hold => hold.is_acknowledged)
  live to_call = not_held(board).map(troupe => troupe.name)

  <section class="waits" aria-label="Waits and holds">
    if board.may_coordinate { <EveryoneButtons board={board}/> }
    <h2>"Waits and holds"</h2>
    if not @standing.is_empty() {
      <p class="acknowledged alert" class.warning={@acknowledged < @standing.size} role="status">
        "{@acknowledged} of {@standing.size.with_noun("hold", "holds")} acknowledged"
      </p>
    }
    if not @to_call.is_empty() {
      <p class="not-held alert danger" role="status">"Not held: {locale.list(@to_call)}"</p>
    }
    if @pressing.is_empty() {
      <p class="alert success">
        <Icon name={icons.check}/>"The line is together. Nobody needs to wait."
      </p>
    }
    for troupe in @pressing {
      if troupe.hold is some(hold) {
        <HoldCard board={board} troupe={troupe} hold={hold}/>
      } else if troupe.gap is some(gap) {
        <GapCard board={board} troupe={troupe} gap={gap}/>
      }
    }
  </section>
}

// Those who may still be walking while everyone is meant to have stopped, in marching order.
fn not_held(board: Board) -> List<BoardTroupe> {
  spec is_stopping = any troupe in board.troupes { troupe.hold?.is_for_everyone == true }
  claim if not is_stopping { result.is_empty() }
  claim if is_stopping {
    every troupe in board.troupes {
      result.has(troupe)
        or troupe.hold is not none
        or troupe.is_withdrawn
        or (troupe.progress.position is :at(stop) and stop == board.stops.size - 1)
    }
  }

  if not board.troupes.any(troupe => troupe.hold?.is_for_everyone == true) { return [] }
  marching(board).filter(troupe => troupe.hold is none and not is_at_last_stop(board, troupe))
}

// This outlasts the troupe's card, so a new try ends the warning that an earlier one left.
action accept_suggestion(troupe_id: Text, stop_id: Text) {
  restart if running for troupe_id

  await Server.holds.accept_suggestion(troupe_id, stop_id, decisions.fresh())
}

view GapCard(board: Board, troupe: BoardTroupe, gap: Gap) {
  <article class="card wait" class.suggested={gap.wait_at is not none}>
    <Emblem kind={troupe.kind}/>
    if gap.wait_at is some(index) {
      stop = board.stops[index]
      <h3>"{troupe.name} should wait at {stop.name}"</h3>
      <p>"{wording.gap(board, gap)}."</p>
      if board.may_coordinate {
        <button
          class="primary"
          aria-label="Issue hold for {troupe.name}"
          disabled={accept_suggestion.running_for(troupe.id)}
          on.click={accept_suggestion(troupe.id, stop.id)}
        >
          <Icon name={icons.hand}/>"Issue hold"
        </button>
      }
    } else if gap.is_overtaken {
      <h3>"{troupe.name} has been left behind"</h3>
      <p>"{wording.gap(board, gap)}."</p>
    } else {
      <h3>"A gap is open behind {troupe.name}"</h3>
      <p>
        "{wording.gap(board, gap)}. "
        if troupe.progress.is_performing_rites {
          "No wait is suggested during rites."
        } else {
          "There's no stop left to wait at."
        }
      </p>
    }
  </article>
}

view HoldCard(board: Board, troupe: BoardTroupe, hold: Hold) {
  live can_go = troupe.gap is not some(gap) or not gap.is_too_wide or gap.is_overtaken

  <article class="card wait held">
    <Emblem kind={troupe.kind}/>
    <h3>"{troupe.name} is held at {board.stops[hold.stop].name}"</h3>
    if not hold.note.is_blank() { <p>"“{hold.note}”"</p> }
    if troupe.gap is some(gap) {
      <p class.success={not gap.is_too_wide}>
        "{wording.gap(board, gap)}."
        if not gap.is_too_wide { " That's within the allowed gap." }
      </p>
    }
    <small class.warning={not hold.is_acknowledged}>
      if hold.is_acknowledged { "Acknowledged" } else { "Not acknowledged yet" }
      " · issued "
      <RelativeTime at={hold.issued_at} is_past={true}/>
    </small>
    if board.may_coordinate {
      <button
        class.primary={@can_go}
        aria-label="Release {troupe.name}"
        on.click={await Server.holds.release(troupe.id, hold.id)}
      >
        <Icon name={icons.play}/>"Release"
      </button>
    }
  </article>
}
