// A coordinator tells a troupe to wait at a stop, its marshal acknowledges that, and a coordinator
// releases it.
import calls
import server/backend { Staff, Tx, User }
import ./access
import ./model { Hold, Note, Troupe }
import ./spacing
import ./state { State }
import ./stops
import ./troupes

// `stop_id` is where the coordinator's screen said that the troupe would wait.
export mutation issue(
  staff: Staff,
  edit db: State,
  edit tx: Tx,
  troupe_id: Text,
  stop_id: Text,
  note: Note,
) {
  (troupe, procession) = access.troupe_to_direct(db, staff, troupe_id)
  stop = stops.index_of(procession, stop_id)
  if troupe.is_withdrawn { fail calls.invalid("{troupe.name} has been withdrawn.") }
  if troupe.hold is not none { fail calls.invalid("{troupe.name} is already being held.") }
  if troupe.progress.is_performing_rites {
    fail calls.invalid("{troupe.name} is performing rites, and can't be held until they end.")
  }

  if spacing.waiting_place(troupe.progress, procession.stops.size) != stop {
    fail calls.invalid(
      "{troupe.name} can't wait at {procession.stops[stop].name} from where it is now."
    )
  }

  hold = Hold { id: tx.new_id(), stop, note, issued_at: tx.now }
  db.troupes.put(troupe_id, Troupe { ..troupe, hold })
}

// Issues a hold, unless the gap has closed since the coordinator's screen suggested it.
export mutation accept_suggestion(
  staff: Staff,
  edit db: State,
  edit tx: Tx,
  troupe_id: Text,
  stop_id: Text,
) {
  (troupe, procession) = access.troupe_to_direct(db, staff, troupe_id)
  line = db.line_of(procession)
  place = troupes.place_of(procession, troupe_id)
  behind = spacing.gap_behind(line, place, procession.allowed_gap, procession.stops.size)
  if behind is some(gap) and gap.wait_at is not none {
    issue(staff, edit db, edit tx, troupe_id, stop_id, "Wait for {line[gap.follower].name}.")
  } else {
    fail calls.invalid("A wait is no longer suggested for {troupe.name}.")
  }
}

// This names the hold, so that a late release can't end a newer one.
export mutation release(staff: Staff, edit db: State, troupe_id: Text, hold_id: Text) {
  (troupe, _) = access.troupe_to_direct(db, staff, troupe_id)
  _ = current_hold(troupe, hold_id)
  db.troupes.put(troupe_id, Troupe { ..troupe, hold: none })
}

export mutation acknowledge(user: User, edit db: State, troupe_id: Text, hold_id: Text) {
  var troupe = access.troupe_to_report(db, user, troupe_id)
  hold = current_hold(troupe, hold_id)
  if hold.is_acknowledged { return }
  troupe.hold = Hold { ..hold, is_acknowledged: true }
  db.troupes.put(troupe_id, troupe)
}

fn current_hold(troupe: Troupe, hold_id: Str) -> Hold {
  if troupe.hold is some(hold) and hold.id == hold_id { return hold }
  fail calls.invalid("That hold on {troupe.name} has already ended.")
}
