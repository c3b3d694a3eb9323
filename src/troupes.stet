// Planning who marches, in what order, and who their marshals are.
import calls { Edit, Seen }
import server/backend { Staff, Tx }
import ../share/ordering
import ./access
import ./account
import ./decisions { DecisionId }
import ./model { Kind, Name, Procession, Progress, Troupe, max_troupes }
import ./state { database, State }

pub data TroupeDetails { name: Name, kind: Kind = :performers, marshal_id: Text? = none }

pub data PlannedTroupe {
  key id: Text,
  details: TroupeDetails,
  is_withdrawn: Bool,
  progress: Progress,
}

fn PlannedTroupe.new(db: State, id: Str, troupe: Troupe) -> PlannedTroupe {
  marshal_id = account.if_existing(db, troupe.marshal_id)
  details = TroupeDetails { name: troupe.name, kind: troupe.kind, marshal_id }
  PlannedTroupe { id, details, is_withdrawn: troupe.is_withdrawn, progress: troupe.progress }
}

export query list(staff: Staff, db: State, id: Text) -> List<PlannedTroupe> {
  claim if succeeds {
    db.processions.row(id) is some(saved)
      and result.size == saved.lineup.size
      and every place, troupe in result { troupe.id == saved.lineup[place] }
  }

  procession = access.to_coordinate(db, staff, id)
  line = db.line_of(procession)
  List.filled_by(line.size, place => PlannedTroupe(db, procession.lineup[place], line[place]))
}

// The ids of the troupes whose marshal's account is disabled. This isn't part of the board, since
// marshals and hosts are sent that too.
export query with_disabled_marshal(staff: Staff, id: Text) -> List<Text> {
  (db, accounts) = (database.state(), database.members())
  access.to_coordinate(db, staff, id).lineup.filter(troupe_id => {
    db.troupes.get(troupe_id)?.marshal_id is some(marshal_id)
      and accounts.get(marshal_id)?.disabled == true
  })
}

export mutation add(
  staff: Staff,
  edit db: State,
  edit tx: Tx,
  id: Text,
  details: TroupeDetails,
) -> Text {
  var procession = access.to_plan(db, staff, id)
  account.check_exists(db, details.marshal_id)
  if procession.lineup.size >= max_troupes {
    fail calls.invalid("A procession can have at most {max_troupes} troupes.")
  }

  TroupeDetails { name, kind, marshal_id } = details
  troupe_id = tx.new_id()
  db.troupes.insert(troupe_id, Troupe { procession_id: id, name, kind, marshal_id })
  procession.lineup.push(troupe_id)
  db.processions.put(id, procession)
  troupe_id
}

export mutation update(
  staff: Staff,
  edit db: State,
  troupe_id: Text,
  change: Edit<TroupeDetails>,
  _decision_id: DecisionId = "",
) -> TroupeDetails {
  (troupe, _) = access.troupe_to_plan(db, staff, troupe_id)
  details = change.over(PlannedTroupe(db, troupe_id, troupe).details)
  account.check_exists(db, details.marshal_id)
  TroupeDetails { name, kind, marshal_id } = details
  var changed = Troupe { ..troupe, name, kind, marshal_id }
  if marshal_id != troupe.marshal_id and edit changed.hold is some(hold) {
    hold.is_acknowledged = false
  }

  db.troupes.put(troupe_id, changed)
  details
}

// Puts a troupe just ahead of another, or last if `before` is none.
export mutation move(staff: Staff, edit db: State, troupe_id: Text, before: Text?) {
  (troupe, procession) = access.troupe_to_plan(db, staff, troupe_id)
  from = place_of(procession, troupe_id)
  to = if before is some(next) { place_of(procession, next) } else { procession.lineup.size }
  lineup = ordering.moved(procession.lineup, from, to)
  db.processions.put(troupe.procession_id, Procession { ..procession, lineup })
}

pub fn place_of(procession: Procession, troupe_id: Str) -> Size {
  procession.lineup.find_where(id => id == troupe_id) else fail calls.not_found(access.no_troupe)
}

// For a troupe that drops out on the day, so that nobody waits for it.
export mutation set_withdrawn(
  staff: Staff,
  edit db: State,
  troupe_id: Text,
  is_withdrawn: Bool,
  _decision_id: DecisionId = "",
) {
  (troupe, _) = access.troupe_to_plan(db, staff, troupe_id)
  if troupe.is_withdrawn == is_withdrawn { return }
  db.troupes.put(troupe_id, Troupe { ..troupe, is_withdrawn, hold: none })
}

export mutation remove(staff: Staff, edit db: State, seen: Seen<PlannedTroupe>) {
  troupe_id = seen.value.id
  (troupe, procession) = access.troupe_to_plan(db, staff, troupe_id)
  seen.check_unchanged(PlannedTroupe(db, troupe_id, troupe))
  if troupe.progress.position is not :gathering {
    fail calls.invalid("{troupe.name} has already checked in, so it can only be withdrawn.")
  }

  db.troupes.remove(troupe_id)
  lineup = procession.lineup.filter(id => id != troupe_id)
  db.processions.put(troupe.procession_id, Procession { ..procession, lineup })
}
