// A coordinator tells a troupe to wait at a stop, its marshal acknowledges that, and a coordinator
// releases it.
import calls
import server/backend { Staff, Tx, User }
import ./access
import ./decisions { DecisionId }
import ./hold_claims { can_wait_at }
import ./model { Hold, Note, Troupe }
import ./spacing { latest_stop }
import ./state { State }
import ./stops
import ./troupes
import ./validity { changes_only_troupe }

// `stop_id` is where the coordinator's screen said that the troupe would wait.
export mutation issue(
  staff: Staff,
  edit db: State,
  edit tx: Tx,
  troupe_id: Text,
  stop_id: Text,
  note: Note,
  _decision_id: DecisionId = "",
) {
  claim if succeeds { is_held_singly_at(db, troupe_id, stop_id) }
  claim changes_only_troupe(old db, db, troupe_id)

  // The rules would all hold if every hold were refused.
  claim if should_accept_hold(old db, troupe_id, stop_id) { succeeds }

  (troupe, procession) = access.troupe_to_plan(db, staff, troupe_id)
  stop = stops.index_of(procession, stop_id)
  if troupe.is_withdrawn { fail calls.invalid("{troupe.name} has been withdrawn.") }
  if troupe.hold is not none { fail calls.invalid("{troupe.name} is already being held.") }
  if troupe.progress.is_performing_rites {
    fail calls.invalid("{troupe.name} is performing rites, and can't be held until they end.")
  }

  if spacing.waiting_place(troupe.progress, procession.stops.size) != stop {
    fail calls.invalid(
      "{troupe.name} can't wait at {procession.stops[stop].name} from where it is now."
    )
  }

  hold = Hold { id: tx.new_id(), stop, note, issued_at: tx.now }
  db.troupes.put(troupe_id, Troupe { ..troupe, hold })
}

// Issues a hold, unless the gap has closed since the coordinator's screen suggested it.
export mutation accept_suggestion(
  staff: Staff,
  edit db: State,
  edit tx: Tx,
  troupe_id: Text,
  stop_id: Text,
  _decision_id: DecisionId = "",
) {
  claim if succeeds {
    is_too_far_ahead(old db, troupe_id) and is_held_singly_at(db, troupe_id, stop_id)
  }

  claim changes_only_troupe(old db, db, troupe_id)

  (troupe, procession) = access.troupe_to_plan(db, staff, troupe_id)
  line = db.line_of(procession)
  place = troupes.place_of(procession, troupe_id)
  behind = spacing.gap_behind(line, place, procession.allowed_gap, procession.stops.size)
  if behind is some(gap) and gap.wait_at is not none {
    issue(staff, edit db, edit tx, troupe_id, stop_id, "Wait for {line[gap.follower].name}.")
  } else {
    fail calls.invalid("A wait is no longer suggested for {troupe.name}.")
  }
}

// This names the hold, so that a late release can't end a newer one.
export mutation release(staff: Staff, edit db: State, edit tx: Tx, troupe_id: Text, hold_id: Text) {
  claim if succeeds {
    (old db).troupes.row(troupe_id)?.hold?.id == hold_id and db.troupes.row(troupe_id)?.hold is none
  }

  claim if succeeds { db.troupes.row(troupe_id)?.released_at == tx.now }
  claim changes_only_troupe(old db, db, troupe_id)

  (troupe, _) = access.troupe_to_plan(db, staff, troupe_id)
  _ = current_hold(troupe, hold_id)
  db.troupes.put(troupe_id, troupe.released(tx.now))
}

export mutation acknowledge(
  user: User,
  edit db: State,
  troupe_id: Text,
  hold_id: Text,
  _decision_id: DecisionId = "",
) {
  var troupe = access.troupe_to_report(db, user, troupe_id)
  hold = current_hold(troupe, hold_id)
  if hold.is_acknowledged { return }
  troupe.hold = Hold { ..hold, is_acknowledged: true }
  db.troupes.put(troupe_id, troupe)
}

fn current_hold(troupe: Troupe, hold_id: Str) -> Hold {
  if troupe.hold is some(hold) and hold.id == hold_id { return hold }
  fail calls.invalid("That hold on {troupe.name} has already ended.")
}

// ## For the claims

spec fn is_held_singly_at(db: State, troupe_id: Text, stop_id: Text) -> Bool {
  db.troupes.row(troupe_id) is some(troupe)
    and troupe.hold is some(hold)
    and not hold.is_for_everyone
    and db.processions.row(troupe.procession_id) is some(procession)
    and procession.stops.get(hold.stop)?.id == stop_id
}

spec fn should_accept_hold(db: State, troupe_id: Text, stop_id: Text) -> Bool {
  troupe = db.troupes.row(troupe_id) else return false
  procession = db.processions.row(troupe.procession_id) else return false
  stop = procession.stops.find_where(it => it.id == stop_id) else return false
  procession.phase is :under_way
    and troupe.hold is none
    and can_wait_at(stop, troupe.progress, troupe.is_withdrawn, procession.stops.size)
}

// The next troupe that's still marching is more stops behind than is allowed.
spec fn is_too_far_ahead(db: State, troupe_id: Text) -> Bool {
  troupe = db.troupes.row(troupe_id) else return false
  procession = db.processions.row(troupe.procession_id) else return false
  lineup = procession.lineup
  place = lineup.find_where(id => id == troupe_id) else return false
  any next in place + 1..lineup.size {
    db.troupes.row(lineup[next]) is some(follower)
      and not follower.is_withdrawn
      and (every between in place + 1..next {
        db.troupes.row(lineup[between])?.is_withdrawn == true
      })
      and latest_stop(troupe.progress.position) - latest_stop(follower.progress.position)
        > procession.allowed_gap
  }
}
