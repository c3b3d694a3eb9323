// Where a coordinator sets a procession up, starts it and finishes it.
import calls
import locale
import router
import widgets/dialog
import ../../src/model { Phase }
import ../../src/people
import ../../src/processions { Summary }
import ../../src/board
import ../../src/stops
import ../../src/troupes
import ./decisions
import ./layout { ProcessionLayout }
import ./plan_lineup { Lineup }
import ./plan_route { Route }
import ./procession_views { SettingsEditor }

view PlanScreen(id: Text) at "/processions/{id}/plan" in ProcessionLayout {
  live current = await Server.board.get(id)
  live route = await Server.stops.list(id)
  live lineup = await Server.troupes.list(id)
  live everyone = await Server.people.list()
  live settings = @current.summary.settings

  <header>
    <hgroup>
      <h1>"The plan"</h1>
      <p>
        "{locale.date(@settings.day, :full)} · Allowed gap: {@settings.allowed_gap.with_noun("stop", "stops")}"
      </p>
      <p>"Spacing: {@settings.spacing.with_noun("minute", "minutes")} between troupes"</p>
    </hgroup>
    <Controls
      summary={@current.summary}
      hold_count={@current.troupes.count(troupe => troupe.hold is not none)}
    />
  </header>
  if @current.summary.phase is :finished {
    <p class="empty">"This procession has finished. Reopen it to change the plan."</p>
  } else {
    <div class="columns plan">
      <Route board={@current} route={@route} everyone={@everyone}/>
      <Lineup id={id} lineup={@lineup} everyone={@everyone}/>
    </div>
  }
}

view Controls(summary: Summary, hold_count: Int) {
  live decision = calls.deciding_on(summary)
  var is_editing = false

  fn set_phase(phase: Phase) {
    await Server.processions.set_phase(@decision.seen, phase, decisions.fresh())
  }

  fn finish() {
    var detail = "Marshals won't be able to check in any more."
    if hold_count > 0 {
      detail += " {hold_count.with_noun("hold", "holds")} will end."
    }

    if await dialog.confirm("Finish the procession?", detail: detail, accept: "Finish") {
      await set_phase(:finished)
    }
  }

  fn delete() {
    detail = "Its route, troupes and check-ins will be gone for good."
    if await dialog.confirm(
      "Delete the procession?",
      detail: detail,
      accept: "Delete it",
      is_destructive: true,
    ) {
      await Server.processions.delete(@decision.seen)
      router.replace("/")
    }
  }

  <div class="row">
    if summary.phase is not :under_way {
      <button class="ghost" on.click={await delete()}>"Delete"</button>
    }
    if summary.phase is not :finished { <button on.click={@is_editing = true}>"Settings"</button> }
    match summary.phase {
      :planning => <button class="primary" on.click={await set_phase(:under_way)}>
        "Start the procession"
      </button>
      :under_way => <button on.click={await finish()}>"Finish the procession"</button>
      :finished => <button on.click={await set_phase(:under_way)}>"Reopen"</button>
    }
  </div>
  if @is_editing {
    <SettingsEditor summary={summary} on.close={@is_editing = false}/>
  }
}
