// The log, read one troupe or one temple at a time.
import fields
import extra/data_table
import ../../src/board { Board }
import ../../src/logs { Visit }
import ./layout { ProcessionLayout }
import ./wording

// With nothing chosen, this opens at the person's own troupe, or else their own temple.
view LogScreen(
  id: Text,
  edit troupe: Text = "",
  edit stop: Text = "",
) at "/processions/{id}/log" in ProcessionLayout {
  live current = await Server.board.get(id)
  live subject = subject_of(@current, @troupe, @stop)

  <header>
    <hgroup>
      <h1>"The log"</h1>
      <p>"In Taiwan time. A check-in that was skipped is blank."</p>
    </hgroup>
  </header>
  <div class="choices">
    <label>
      "Troupe"
      <select
        value={if @subject is :troupe(chosen) { chosen } else { "" }}
        on.change={(@troupe, @stop) = (value, "")}
      >
        <option value="" disabled>"Choose…"</option>
        for choice in @current.troupes {
          <option value={choice.id}>"{choice.number}. {choice.name}"</option>
        }
      </select>
    </label>
    <label>
      "Temple"
      <select
        value={if @subject is :stop(chosen) { chosen } else { "" }}
        on.change={(@troupe, @stop) = ("", value)}
      >
        <option value="" disabled>"Choose…"</option>
        for index, choice in @current.stops {
          <option value={choice.id}>"{index + 1}. {choice.name}"</option>
        }
      </select>
    </label>
  </div>
  match @subject {
    :troupe(troupe_id) => <TroupeLog board={@current} troupe_id={troupe_id}/>
    :stop(stop_id) => <StopLog board={@current} stop_id={stop_id}/>
    :nothing => <p class="empty">"There are no troupes yet."</p>
  }
}

type Subject = troupe(id: Text) | stop(id: Text) | nothing

fn subject_of(board: Board, troupe_id: Str, stop_id: Str) -> Subject {
  if board.troupes.any(it => it.id == troupe_id) { return :troupe(troupe_id) }
  if board.stops.any(it => it.id == stop_id) { return :stop(stop_id) }
  if board.troupes.first_where(it => it.is_mine) is some(own) { return :troupe(own.id) }
  if board.stops.first_where(it => it.is_mine) is some(own) { return :stop(own.id) }
  if board.troupes.first() is some(head) { :troupe(head.id) } else { :nothing }
}

view TroupeLog(board: Board, troupe_id: Text) {
  live visits = Server.logs.of_troupe(board.summary.id, troupe_id)

  <Visits board={board} visits={@visits} heading="Temple" empty="There are no stops yet."/>
}

view StopLog(board: Board, stop_id: Text) {
  live visits = Server.logs.at_stop(board.summary.id, stop_id)

  <Visits board={board} visits={@visits} heading="Troupe" empty="There are no troupes yet."/>
}

data Line { id: Text, name: Text, arrived: Text, left: Text }

Line is fields.Fields

fn lines_for(board: Board, visits: [Visit]) -> List<Line> {
  List.filled_by(visits.size, index => {
    visit = visits[index]
    Line {
      id: visit.id,
      name: "{index + 1}. {visit.name}",
      arrived: visit.arrived.map(at => wording.clock(board, at)) else "",
      left: visit.left.map(at => wording.clock(board, at)) else "",
    }
  })
}

// Three columns fit a phone, so the rows don't become cards, and all of them are on one page.
view Visits(board: Board, visits: List<Visit>?, heading: Str, empty: Str) {
  live columns = [
    data_table.column("name", heading, sortable: false, cell_class: "wrap"),
    data_table.column("arrived", "Arrived", sortable: false, cell_class: "wrap"),
    data_table.column("left", "Left", sortable: false, cell_class: "wrap"),
  ]
  live lines = visits.map(found => lines_for(board, found))
  live table =
    data_table.table(@lines, line => line.id, @columns, data_table.Query { page_size: 100 })

  <data_table.Table table={@table} label="Logged times" empty={empty} cards={false} class="log"/>
}
