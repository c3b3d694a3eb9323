// A coordinator's buttons for the whole procession at once.
import icons { Icon }
import widgets/toasts
import ../../src/board { Board }
import ../../src/everyone { HoldCounts }
import ./decisions
import ./form_views { Field }
import ./questions { Question }

// A release keeps the ids of the holds that stood when its question opened.
type Asking = hold | release(counted: List<Text>)

pub view EveryoneButtons(board: Board) {
  var asking: Asking? = none
  live standing = board.troupes.filter_map(troupe => troupe.hold?.id)

  <div class="row">
    <button on.click={@asking = :hold}><Icon name={icons.hand}/>"Hold everyone"</button>
    if not @standing.is_empty() {
      <button on.click={@asking = :release(@standing)}>
        <Icon name={icons.play}/>"Release everyone"
      </button>
    }
  </div>
  if @asking is some(asking) {
    match asking {
      :hold => <HoldEveryone id={board.summary.id} on.close={@asking = none}/>
      :release(counted) => <ReleaseEveryone
        id={board.summary.id}
        counted={counted}
        on.close={@asking = none}
      />
    }
  }
}

view HoldEveryone(id: Text, on.close) {
  live decision = decisions.question("hold-everyone")

  <Question
    title="Hold everyone?"
    detail={
      "Each troupe will wait at its stop, or at the next if it's on the road. A troupe can't be "
        + "held during rites, before checking in, or at the last stop."
    }
    accept="Hold them"
    decision={@decision}
    is_waiting={not Server.everyone.hold.pending.is_empty()}
    on.submit={
      counts = await Server.everyone.hold(id, form, _decision_id: @decision.id)
      announce_held(counts)
      on.close()
    }
    on.close={on.close()}
  >
    <Field label="Message for the marshals (optional)" name="note" autofocus autocomplete="off"/>
  </Question>
}

fn announce_held(counts: HoldCounts) {
  held = "{counts.newly_held.with_noun("troupe was", "troupes were")} newly held."
  if counts.passed_over == 0 {
    toasts.show(held)
  } else {
    // This one stays, so that the coordinator doesn't take it that everyone has been told to stop.
    toasts.show("{held} {counts.passed_over} couldn't be held.", kind: :warning, duration: 0s)
  }
}

// `dialog.confirm` would take its question away with the button, when the last hold ends. This
// needs no decision id, since a later release names other holds.
view ReleaseEveryone(id: Text, counted: List<Text>, on.close) {
  <Question
    title="Release everyone?"
    detail="{counted.size.with_noun("hold", "holds")} will end."
    accept="Release them"
    is_waiting={not Server.everyone.release.pending.is_empty()}
    on.submit={
      released = await Server.everyone.release(id, counted)
      toasts.show("{released.with_noun("hold was", "holds were")} released.")
      on.close()
    }
    on.close={on.close()}
  />
}
