// The plan's list of troupes.
import calls
import editing { Draft }
import icons { Icon }
import extra/sortable { Sortable }
import widgets/dialog
import widgets/menus
import ../../share/ordering
import ../../src/model { Kind }
import ../../src/people { Person }
import ../../src/troupes { PlannedTroupe, TroupeDetails }
import ./decisions
import ./form_views { Field, SentNotice }
import ./person_field { PersonField }
import ./person_views { DisabledWarning, Identity, person_among }
import ./questions { Question }
import ./troupe_views { Emblem }

pub view Lineup(id: Text, lineup: List<PlannedTroupe>, everyone: List<Person>) {
  var draft = Draft<TroupeDetails>.blank()
  live pending = Server.troupes.move.pending.map(call => (call.args.troupe_id, call.args.before))

  <section class="stack">
    <hgroup>
      <h2>"Marching order"</h2>
      <p>"Each troupe waits for the one below it."</p>
    </hgroup>
    if lineup.is_empty() { <p class="empty">"There are no troupes yet."</p> }
    <Sortable
      items={ordering.after_moves(lineup, troupe => troupe.id, @pending)}
      id={troupe => troupe.id}
      name={troupe => troupe.details.name}
      label="Troupes"
      class="lineup"
      on.move={Server.troupes.move(value.id, value.before)}
    >
      view row(troupe) { <TroupeRow troupe={troupe} everyone={everyone}/> }
    </Sortable>
    <form
      class="card"
      edits={edit @draft}
      key={id}
      on.submit={
        _ = await Server.troupes.add(id, form)
        form.reset()
      }
    >
      <Field label="Troupe" value={edit @draft.name} required autocomplete="off"/>
      <KindField kind={edit @draft.kind}/>
      <PersonField label="Its marshal" everyone={everyone} chosen={edit @draft.marshal_id}/>
      <button><Icon name={icons.plus}/>"Add troupe"</button>
      <SentNotice is_waiting={not Server.troupes.add.pending.is_empty()}/>
    </form>
  </section>
}

view TroupeRow(troupe: PlannedTroupe, everyone: List<Person>) {
  live details = troupe.details
  live marshal = person_among(everyone, @details.marshal_id)
  live decision = calls.deciding_on(troupe)
  var is_editing = false

  fn remove() {
    if await dialog.confirm("Remove {@details.name}?", accept: "Remove it", is_destructive: true) {
      await Server.troupes.remove(@decision.seen)
    }
  }

  <div class="planned">
    <Emblem kind={@details.kind}/>
    <div class="named">
      <b>{@details.name}</b>
      if @marshal is some(marshal) {
        <Identity person={marshal}>
          if marshal.is_disabled { <DisabledWarning/> }
        </Identity>
      } else {
        <small class="warning">"No marshal, so it can't check in"</small>
      }
    </div>
    if troupe.is_withdrawn { <span class="badge">"Withdrawn"</span> }
    <menus.Menu class="ghost icon" aria-label="Change {@details.name}">
      view label() { <Icon name={icons.ellipsis}/> }
      <menus.MenuItem on.click={@is_editing = true}>"Edit"</menus.MenuItem>
      <menus.MenuItem
        on.click={
          await Server.troupes.set_withdrawn(troupe.id, not troupe.is_withdrawn, decisions.fresh())
        }
      >
        if troupe.is_withdrawn { "Rejoin" } else { "Withdraw" }
      </menus.MenuItem>
      if troupe.progress.position is :gathering {
        <menus.MenuItem on.click={await remove()}>"Remove"</menus.MenuItem>
      }
    </menus.Menu>
  </div>
  if @is_editing {
    <TroupeEditor troupe={troupe} everyone={everyone} on.close={@is_editing = false}/>
  }
}

view TroupeEditor(troupe: PlannedTroupe, everyone: List<Person>, on.close) {
  var draft = Draft.of(troupe.details)
  live decision = decisions.question("edit-{troupe.id}")

  <Question
    title="Edit a troupe"
    accept="Save"
    decision={@decision}
    is_waiting={not Server.troupes.update.pending.is_empty()}
    edits={edit @draft}
    key={troupe.id}
    on.submit={
      await Server.troupes.update(troupe.id, form, _decision_id: @decision.id)
      on.close()
    }
    on.close={on.close()}
  >
    <Field label="Name" value={edit @draft.name} required/>
    <KindField kind={edit @draft.kind}/>
    <PersonField label="Marshal" everyone={everyone} chosen={edit @draft.marshal_id}/>
  </Question>
}

view KindField(edit kind: Draft<Kind>) {
  <label>
    "Kind"
    <select value={edit @kind}>
      for choice in Kind.all { <option value={choice.name}>{choice.label}</option> }
    </select>
  </label>
}
