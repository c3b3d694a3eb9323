// The plan's list of stops.
import calls
import editing { Draft }
import icons { Icon }
import extra/sortable { Sortable }
import widgets/dialog
import widgets/menus
import ../../share/ordering
import ../../src/board { Board }
import ../../src/people { Person }
import ../../src/stops { PlannedStop, StopDetails }
import ./decisions
import ./form_views { Field, SentNotice }
import ./person_field { PersonField }
import ./person_views { DisabledWarning, Identity, person_among }
import ./questions { Question }
import ./time_views { PlannedTime }

pub view Route(board: Board, route: List<PlannedStop>, everyone: List<Person>) {
  live id = board.summary.id
  var draft = Draft<StopDetails>.blank()
  live pending = Server.stops.move.pending.map(call => (call.args.stop_id, call.args.before))

  <section class="stack">
    <hgroup>
      <h2>"Route"</h2>
      <p>"Troupes gather at the first stop and finish at the last."</p>
    </hgroup>
    if route.is_empty() { <p class="empty">"There are no stops yet."</p> }
    <Sortable
      items={ordering.after_moves(route, stop => stop.id, @pending)}
      id={stop => stop.id}
      name={stop => stop.details.name}
      label="Stops"
      class="route"
      on.move={Server.stops.move(@id, value.id, value.before)}
    >
      view row(stop) {
        <StopRow board={board} stop={stop} everyone={everyone}/>
      }
    </Sortable>
    <form
      class="card"
      edits={edit @draft}
      key={@id}
      on.submit={
        _ = await Server.stops.add(@id, form)
        form.reset()
      }
    >
      <Field label="Temple" value={edit @draft.name} required autocomplete="off"/>
      <PersonField label="Its host" everyone={everyone} chosen={edit @draft.host_id}/>
      <MinuteFields draft={edit @draft}/>
      <button><Icon name={icons.plus}/>"Add stop"</button>
      <SentNotice is_waiting={not Server.stops.add.pending.is_empty()}/>
    </form>
  </section>
}

view StopRow(board: Board, stop: PlannedStop, everyone: List<Person>) {
  live id = board.summary.id
  live index = board.stops.find_where(it => it.id == stop.id)
  live host = person_among(everyone, stop.details.host_id)
  live decision = calls.deciding_on(stop)
  var is_editing = false

  fn remove() {
    if await dialog.confirm(
      "Remove {stop.details.name}?",
      accept: "Remove it",
      is_destructive: true,
    ) {
      await Server.stops.remove(@id, @decision.seen)
    }
  }

  <div class="planned">
    <div class="named">
      <b>{stop.details.name}</b>
      if @host is some(host) {
        <Identity person={host}>
          if host.is_disabled { <DisabledWarning/> }
        </Identity>
      } else {
        <small>"No host"</small>
      }
      if @index is some(index) {
        if index > 0 {
          <span class="minutes">"Walk {stop.details.walk} min · Stay {stop.details.stay} min"</span>
        }
        <PlannedTime board={board} stop={index}/>
      }
    </div>
    <menus.Menu class="ghost icon" aria-label="Change {stop.details.name}">
      view label() { <Icon name={icons.ellipsis}/> }
      <menus.MenuItem on.click={@is_editing = true}>"Edit"</menus.MenuItem>
      <menus.MenuItem on.click={await remove()}>"Remove"</menus.MenuItem>
    </menus.Menu>
  </div>
  if @is_editing {
    <StopEditor id={@id} stop={stop} everyone={everyone} on.close={@is_editing = false}/>
  }
}

view StopEditor(id: Text, stop: PlannedStop, everyone: List<Person>, on.close) {
  var draft = Draft.of(stop.details)
  live decision = decisions.question("edit-{stop.id}")

  <Question
    title="Edit a stop"
    accept="Save"
    decision={@decision}
    is_waiting={not Server.stops.update.pending.is_empty()}
    edits={edit @draft}
    key={stop.id}
    on.submit={
      await Server.stops.update(id, stop.id, form, _decision_id: @decision.id)
      on.close()
    }
    on.close={on.close()}
  >
    <Field label="Name" value={edit @draft.name} required/>
    <PersonField label="Host" everyone={everyone} chosen={edit @draft.host_id}/>
    <MinuteFields draft={edit @draft}/>
  </Question>
}

view MinuteFields(edit draft: Draft<StopDetails>) {
  <Field
    label="Walk from the stop before, in minutes"
    type="number"
    value={edit @draft.walk}
    required
  />
  <Field label="Stay, in minutes" type="number" value={edit @draft.stay} required/>
  <p class="muted">"Neither counts at the first stop."</p>
}
