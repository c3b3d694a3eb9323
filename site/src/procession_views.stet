// How a procession as a whole is shown and edited, on whichever screen.
import editing { Draft }
import ../../src/model { Phase }
import ../../src/processions { Summary }
import ./decisions
import ./form_views { Field }
import ./questions { Question }

pub view PhaseBadge(phase: Phase) {
  <span class="badge" class.success={phase is :under_way}>{phase.label}</span>
}

pub view SettingsEditor(summary: Summary, on.close) {
  var draft = Draft.of(summary.settings)
  live decision = decisions.question("settings")

  <Question
    title="Settings"
    label="Procession settings"
    accept="Save"
    decision={@decision}
    is_waiting={not Server.processions.update.pending.is_empty()}
    edits={edit @draft}
    key={summary.id}
    on.submit={
      await Server.processions.update(summary.id, form, _decision_id: @decision.id)
      on.close()
    }
    on.close={on.close()}
  >
    <Field label="Name" value={edit @draft.name} required/>
    <Field label="Date" type="date" value={edit @draft.day} required/>
    <Field label="Allowed gap, in stops" type="number" value={edit @draft.allowed_gap} required/>
    <p class="muted">
      "A wait is suggested when the following troupe is more stops behind than this."
    </p>
    <Field label="Start time (optional)" type="time" value={edit @draft.start}/>
    <p class="muted">"When the head leaves the first stop, in Taiwan time."</p>
    <Field
      label="Spacing between troupes, in minutes"
      type="number"
      value={edit @draft.spacing}
      required
    />
  </Question>
}
