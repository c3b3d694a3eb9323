// The board's list of every troupe, from which a coordinator can hold any of them.
import fields
import extra/data_table
import widgets/relative_time { RelativeTime }
import ../../src/board { Board, BoardStop, BoardTroupe }
import ../../src/holds
import ../../src/troupes
import ./decisions
import ./forecast { Outlook, TimedBoard }
import ./form_views { Field }
import ./person_views { DisabledWarning }
import ./questions { Question }
import ./time_views { ExpectedNext, OverdueFlag }
import ./troupe_views { Emblem, Flags }
import ./wording

// The stop is the one that was shown when Hold was pressed, so the server can tell if it's been
// left.
data Holding { troupe: BoardTroupe, stop: BoardStop }

// The table is always in marching order, and draws its cells from the board.
data Line { id: Text, place: Int }

Line is fields.Fields

// Only a coordinator may ask whose account is disabled.
pub view TroupeTable(timed: TimedBoard) {
  if timed.board.may_coordinate {
    <CoordinatorTable timed={timed}/>
  } else {
    <Table timed={timed}/>
  }
}

view CoordinatorTable(timed: TimedBoard) {
  live ids = Server.troupes.with_disabled_marshal(timed.board.summary.id)

  <Table timed={timed} with_disabled_marshal={@ids else []}/>
}

view Table(timed: TimedBoard, with_disabled_marshal: List<Text> = []) {
  var holding: Holding? = none
  live columns = [
    data_table.column("name", "Troupe", cell_class: "wrap", has_data: false),
    data_table.column("where", "Where", cell_class: "wrap", has_data: false),
    data_table.column("gap", "Following troupe", cell_class: "wrap", has_data: false),
    data_table.column("reported_at", "Last report", has_data: false),
    data_table.actions_column("Hold", width: 88),
  ]
  live lines = List.filled_by(timed.outlooks.size, place => Line {
    id: timed.outlooks[place].troupe.id,
    place,
  })

  live table = data_table.table(@lines, line => line.id, @columns)

  <data_table.Table table={@table} label="Troupes" empty="There are no troupes yet.">
    view cell(line, field) {
      outlook = timed.outlooks.get(line.place) else return
      <Cell
        board={timed.board}
        outlook={outlook}
        field={field}
        is_marshal_disabled={with_disabled_marshal.has(outlook.troupe.id)}
        on.hold={@holding = Holding { troupe: outlook.troupe, stop: value }}
      />
    }
  </data_table.Table>
  if @table.page_count > 1 { <data_table.Footer table={@table}/> }
  if @holding is some(holding) {
    <HoldTroupe holding={holding} on.close={@holding = none}/>
  }
}

view Cell(
  board: Board,
  outlook: Outlook,
  field: Str,
  is_marshal_disabled: Bool,
  on.hold: BoardStop,
) {
  troupe = outlook.troupe

  match field {
    "name" => <div class="planned">
      <Emblem kind={troupe.kind}/>
      <div class="named">
        <b>"{troupe.number}. {troupe.name}"</b>
        <small>
          {troupe.marshal else "No marshal"}
          if is_marshal_disabled { <DisabledWarning/> }
        </small>
      </div>
    </div>
    "where" => <div class="flagged">
      <span class="place">{wording.place(board, troupe.progress.position)}</span>
      <Flags troupe={troupe}/>
      <OverdueFlag outlook={outlook}/>
      <ExpectedNext board={board} outlook={outlook}/>
    </div>
    "gap" => if troupe.gap is some(gap) {
      <span class="behind" class.danger={gap.is_too_wide} class.warning={gap.is_overtaken}>
        {wording.gap(board, gap)}
      </span>
    }
    "reported_at" => if troupe.progress.reported_at is some(at) {
      <RelativeTime at={at} is_past={true}/>
    }
    else => if troupe.may_hold_at is some(stop) {
      <button class="small" aria-label="Hold {troupe.name}" on.click={on.hold(board.stops[stop])}>
        "Hold"
      </button>
    }
  }
}

view HoldTroupe(holding: Holding, on.close) {
  live decision = decisions.question("hold-{holding.troupe.id}")

  <Question
    title="Hold {holding.troupe.name} at {holding.stop.name}"
    label="Issue a hold"
    accept="Issue the hold"
    decision={@decision}
    is_waiting={not Server.holds.issue.pending.is_empty()}
    on.submit={
      // allow(unchecked-edit): only the title shows saved values, and the message starts blank.
      await Server.holds.issue(holding.troupe.id, holding.stop.id, form, _decision_id: @decision.id)
      on.close()
    }
    on.close={on.close()}
  >
    <Field label="Message for the marshal (optional)" name="note" autofocus autocomplete="off"/>
  </Question>
}
