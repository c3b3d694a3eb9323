// What marshals report from the road.
import calls { Seen }
import server/backend { Tx, User }
import ../share/position { Position }
import ./access
import ./model { Procession, Progress }
import ./state { State }
import ./stops

// A check-in names its stop, and never just says "next", so one that's repeated or late can't push
// a troupe on.
pub type CheckIn = arrived(stop_id: Text) | left(stop_id: Text)

// The board has to show where troupes really are, so a held troupe can still move on. Its marshal
// then passes the hold's id as `despite_hold`, to show that they knew of it.
export mutation check_in(
  user: User,
  edit db: State,
  edit tx: Tx,
  troupe_id: Text,
  report: CheckIn,
  despite_hold: Text? = none,
) {
  var troupe = access.troupe_to_report(db, user, troupe_id)
  procession = access.procession(db, user, troupe.procession_id)
  position = position_after(procession, report)
  if position == troupe.progress.position { return }
  if position.step() < troupe.progress.position.step() {
    fail calls.invalid(
      "{troupe.name} has already been reported farther along, so that wasn't saved."
    )
  }

  if troupe.hold is some(hold) and position.nearest_stop() > hold.stop {
    if despite_hold != hold.id {
      stop = procession.stops[hold.stop].name
      fail calls.invalid(
        "The coordinator has asked {troupe.name} to wait at {stop}, so that wasn't saved."
      )
    }

    troupe.hold = none
  }

  troupe.progress = Progress { position, is_performing_rites: false, reported_at: tx.now }
  db.troupes.put(troupe_id, troupe)
}

fn position_after(procession: Procession, report: CheckIn) -> Position {
  match report {
    :arrived(stop_id) => :at(stops.index_of(procession, stop_id))
    :left(stop_id) => {
      stop = stops.index_of(procession, stop_id)
      if stop == procession.stops.size - 1 { fail calls.invalid("The route ends at that stop.") }
      :left(stop)
    }
  }
}

// `seen` keeps an old screen from ending rites that began later, at another temple.
export mutation mark_rites(
  user: User,
  edit db: State,
  edit tx: Tx,
  troupe_id: Text,
  seen: Seen<Progress>,
  is_performing: Bool,
) {
  var troupe = access.troupe_to_report(db, user, troupe_id)
  seen.check_unchanged(
    troupe.progress,
    message: "There's a newer report for this troupe, so that wasn't saved.",
  )
  if troupe.progress.position is :gathering { fail calls.invalid("Check in at a stop first.") }
  if troupe.progress.is_performing_rites == is_performing { return }

  troupe.progress.is_performing_rites = is_performing
  troupe.progress.reported_at = tx.now
  db.troupes.put(troupe_id, troupe)
}
