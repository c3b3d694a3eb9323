// A coordinator's buttons for the whole procession at once.
import icons { Icon }
import widgets/toasts
import ../../src/board { Board }
import ../../src/everyone { HoldCounts }
import ./decisions
import ./form_views { Field }
import ./questions { QuestionDialog }

// A release keeps the ids of the holds that stood when its question opened.
type Question = hold | release(counted: List<Text>)

pub view EveryoneButtons(board: Board) {
  var asking: Question? = none
  live standing = board.troupes.filter_map(troupe => troupe.hold?.id)

  <div class="row">
    <button on.click={@asking = :hold}><Icon name={icons.hand}/>"Hold everyone"</button>
    if not @standing.is_empty() {
      <button on.click={@asking = :release(@standing)}>
        <Icon name={icons.play}/>"Release everyone"
      </button>
    }
  </div>
  if @asking is some(question) {
    match question {
      :hold => <HoldDialog id={board.summary.id} on.close={@asking = none}/>
      :release(counted) => <ReleaseDialog
        id={board.summary.id}
        counted={counted}
        on.close={@asking = none}
      />
    }
  }
}

view HoldDialog(id: Text, on.close) {
  live asked = decisions.question("hold-everyone")
  live is_waiting = not Server.everyone.hold.pending.is_empty()

  <QuestionDialog label="Hold everyone?" is_waiting={@is_waiting} on.close={on.close()}>
    <h2>"Hold everyone?"</h2>
    <p>
      "Each troupe will wait at its stop, or at the next if it's on the road. A troupe can't be "
      "held during rites, before checking in, or at the last stop."
    </p>
    <form
      id="hold-everyone"
      on.submit={
        counts = await Server.everyone.hold(id, form, _decision_id: @asked.id)
        announce_held(counts)
        on.close()
      }
    >
      <Field label="Message for the marshals (optional)" name="note" autofocus autocomplete="off"/>
      <footer>
        <button type="button" disabled={@is_waiting} on.click={on.close()}>"Cancel"</button>
        <button class="primary">"Hold them"</button>
      </footer>
    </form>
  </QuestionDialog>
}

fn announce_held(counts: HoldCounts) {
  held = "{counts.newly_held.with_noun("troupe was", "troupes were")} newly held."
  if counts.passed_over == 0 {
    toasts.show(held)
  } else {
    // This one stays, so that the coordinator doesn't take it that everyone has been told to stop.
    toasts.show("{held} {counts.passed_over} couldn't be held.", kind: :warning, duration: 0s)
  }
}

// `dialog.confirm` would take its question away with the button, when the last hold ends.
view ReleaseDialog(id: Text, counted: List<Text>, on.close) {
  live is_waiting = not Server.everyone.release.pending.is_empty()

  <QuestionDialog label="Release everyone?" is_waiting={@is_waiting} on.close={on.close()}>
    <h2>"Release everyone?"</h2>
    <p>"{counted.size.with_noun("hold", "holds")} will end."</p>
    <form
      on.submit={
        released = await Server.everyone.release(id, counted)
        toasts.show("{released.with_noun("hold was", "holds were")} released.")
        on.close()
      }
    >
      <footer>
        <button type="button" disabled={@is_waiting} on.click={on.close()}>"Cancel"</button>
        <button class="primary">"Release them"</button>
      </footer>
    </form>
  </QuestionDialog>
}
