// A coordinator's buttons for the whole procession at once.
import icons { Icon }
import widgets/dialog
import widgets/toasts
import ../../src/board { Board }
import ../../src/everyone { HoldCounts }
import ./layout { Field }

pub view EveryoneButtons(board: Board) {
  var is_asking = false

  <div class="row">
    <button on.click={@is_asking = true}><Icon name={icons.hand}/>"Hold everyone"</button>
  </div>
  if @is_asking { <HoldDialog id={board.summary.id} on.close={@is_asking = false}/> }
}

view HoldDialog(id: Text, on.close) {
  <dialog.Dialog aria-label="Hold everyone?" on.close={on.close()}>
    <h2>"Hold everyone?"</h2>
    <p>
      "Each troupe will wait at its stop, or at the next if it's on the road. A troupe can't be "
      "held during rites, before checking in, or at the last stop."
    </p>
    <form
      on.submit={
        counts = await Server.everyone.hold(id, form)
        announce_held(counts)
        on.close()
      }
    >
      <Field label="Message for the marshals (optional)" name="note" autofocus autocomplete="off"/>
      <footer>
        <button type="button" on.click={on.close()}>"Cancel"</button>
        <button class="primary">"Hold them"</button>
      </footer>
    </form>
  </dialog.Dialog>
}

fn announce_held(counts: HoldCounts) {
  held = "{counts.newly_held.with_noun("troupe was", "troupes were")} newly held."
  if counts.passed_over == 0 {
    toasts.show(held)
  } else {
    // This one stays, so that the coordinator doesn't take it that everyone has been told to stop.
    toasts.show("{held} {counts.passed_over} couldn't be held.", kind: :warning, duration: 0s)
  }
}
