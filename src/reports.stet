// What marshals report from the road.
import calls { Seen }
import server/backend { Tx, User }
import ../share/position { Position }
import ./access
import ./model { LogEntry, Procession, Progress, Stop }
import ./state { State }
import ./stops
import ./validity { changes_only_troupe, is_at_or_heading_for, is_valid }

// A check-in names its stop, and never just says "next", so one that's repeated or late can't push
// a troupe on.
pub type CheckIn = arrived(stop_id: Text) | left(stop_id: Text)

// The board has to show where troupes really are, so a held troupe can still move on. Its marshal
// then passes the hold's id as `despite_hold`, to show that they knew of it.
export mutation check_in(
  user: User,
  edit db: State,
  edit tx: Tx,
  troupe_id: Text,
  report: CheckIn,
  despite_hold: Text? = none,
) {
  // It's saved at the stop that it names, and for no other troupe.
  claim if succeeds {
    db.troupes.row(troupe_id) is some(saved)
      and db.processions.row(saved.procession_id) is some(its)
      and names(report, saved.progress.position, its.stops)
  }

  claim changes_only_troupe(old db, db, troupe_id)

  // It's logged with the server's time if it moves the troupe, and not otherwise.
  claim if succeeds and (old db).troupes.row(troupe_id) is some(was) {
    db.troupes.row(troupe_id) is some(now)
      and if now.progress.position == was.progress.position {
        now.log == was.log
      } else {
        now.log == was.log + [LogEntry { position: now.progress.position, at: tx.now }]
      }
  }

  // It only ends a hold that the marshal knows of.
  claim if succeeds and (old db).troupes.row(troupe_id)?.hold is some(hold) {
    db.troupes.row(troupe_id)?.hold == hold or despite_hold == hold.id
  }

  // Rites go on if it's a repeat, or the arrival that the troupe was heading for. Any other
  // check-in ends them, and none begins them.
  claim if succeeds and (old db).troupes.row(troupe_id)?.progress is some(was) {
    db.troupes.row(troupe_id)?.progress is some(now)
      and now.is_performing_rites
        == (was.is_performing_rites
          and (now.position == was.position
            or now.position is :at(stop) and is_at_or_heading_for(was.position, stop)))
  }

  // The rules would all hold if every check-in were refused.
  claim if is_valid(old db)
      and access.may_report(old db, user, troupe_id)
      and is_fair(old db, troupe_id, report, despite_hold) {
    succeeds
  }

  var troupe = access.troupe_to_report(db, user, troupe_id)
  procession = access.procession(db, user, troupe.procession_id)
  position = position_after(procession, report)
  if position == troupe.progress.position { return }
  if position.step() < troupe.progress.position.step() {
    fail calls.invalid(
      "{troupe.name} has already been reported farther along, so that wasn't saved."
    )
  }

  if troupe.hold is some(hold) and position.nearest_stop() > hold.stop {
    if despite_hold != hold.id {
      stop = procession.stops[hold.stop].name
      fail calls.invalid(
        "The coordinator has asked {troupe.name} to wait at {stop}, so that wasn't saved."
      )
    }

    troupe.hold = none
  }

  // Rites that were marked on the road may be for the temple that the troupe was heading for.
  is_performing_rites = troupe.progress.is_performing_rites
    and troupe.progress.position is :left(last)
    and position is :at(stop)
    and stop == last + 1
  troupe.progress = Progress { position, is_performing_rites, reported_at: tx.now }
  troupe.log.push(LogEntry { position, at: tx.now })
  db.troupes.put(troupe_id, troupe)
}

spec fn names(report: CheckIn, position: Position, route: [Stop]) -> Bool {
  match (report, position) {
    (:arrived(id), :at(stop)) | (:left(id), :left(stop)) => route.get(stop)?.id == id
    else => false
  }
}

// The check-in names a place on the route that isn't behind the troupe, or beyond a hold that its
// marshal hasn't seen.
spec fn is_fair(db: State, troupe_id: Text, report: CheckIn, despite_hold: Text?) -> Bool {
  troupe = db.troupes.row(troupe_id) else return false
  procession = db.processions.row(troupe.procession_id) else return false
  (:arrived(stop_id) | :left(stop_id)) = report
  procession.stops.any(stop => stop.id == stop_id) and every position: Position {
    if names(report, position, procession.stops) {
      position.nearest_stop() < procession.stops.size
        and position.step() >= troupe.progress.position.step()
        and if troupe.hold is some(hold) {
          position.nearest_stop() <= hold.stop or despite_hold == hold.id
        }
    }
  }
}

fn position_after(procession: Procession, report: CheckIn) -> Position {
  match report {
    :arrived(stop_id) => :at(stops.index_of(procession, stop_id))
    :left(stop_id) => {
      stop = stops.index_of(procession, stop_id)
      if stop == procession.stops.size - 1 { fail calls.invalid("The route ends at that stop.") }
      :left(stop)
    }
  }
}

// `seen` keeps an old screen from ending rites that began later, at another temple.
export mutation mark_rites(
  user: User,
  edit db: State,
  edit tx: Tx,
  troupe_id: Text,
  seen: Seen<Progress>,
  is_performing: Bool,
) {
  claim if succeeds {
    db.troupes.row(troupe_id)?.progress.is_performing_rites == is_performing
  }

  claim db.troupes.row(troupe_id)?.progress.position
    == (old db).troupes.row(troupe_id)?.progress.position
  claim changes_only_troupe(old db, db, troupe_id)

  var troupe = access.troupe_to_report(db, user, troupe_id)
  seen.check_unchanged(
    troupe.progress,
    message: "There's a newer report for this troupe, so that wasn't saved.",
  )
  if troupe.progress.position is :gathering { fail calls.invalid("Check in at a stop first.") }
  if troupe.progress.is_performing_rites == is_performing { return }

  troupe.progress.is_performing_rites = is_performing
  troupe.progress.reported_at = tx.now
  db.troupes.put(troupe_id, troupe)
}
