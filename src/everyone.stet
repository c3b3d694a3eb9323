// A coordinator holds or releases a whole procession at once. The holds act as single ones do.
import server/backend { Staff, Tx }
import ./access
import ./decisions { DecisionId }
import ./hold_claims { can_wait_at }
import ./model { Hold, Note, Troupe }
import ./spacing
import ./state { State }
import ./validity { is_valid }

// Neither counts a troupe that was already held, or that has withdrawn.
pub data HoldCounts { newly_held: Int = 0, passed_over: Int = 0 }

// Unlike a single hold, this names no stops, so a troupe that has just moved on is still held.
export mutation hold(
  staff: Staff,
  edit db: State,
  edit tx: Tx,
  id: Text,
  note: Note,
  _decision_id: DecisionId = "",
) -> HoldCounts {
  claim succeeds == ((old db).processions.row(id)?.phase == :under_way)
  claim if is_valid(old db) { changes_only_holds_in(old db, db, id) }
  claim if succeeds and (old db).processions.row(id) is some(its) {
    holds_all_that_can_wait(old db, db, its.lineup, its.stops.size, note)
  }

  claim if succeeds and is_valid(old db) and (old db).processions.row(id) is some(its) {
    are_counted(result, old db, its.lineup, its.stops.size)
  }

  procession = access.to_direct(db, staff, id)
  (lineup, stop_count) = (procession.lineup, procession.stops.size)
  var counts = HoldCounts {}
  for done, troupe_id in lineup {
    invariant holds_all_that_can_wait(old db, db, lineup[..done], stop_count, note)
    invariant if is_valid(old db) { are_counted(counts, old db, lineup[..done], stop_count) }

    troupe = db.troupes.get(troupe_id) else panic("a lineup's troupes exist")
    if troupe.is_withdrawn or troupe.hold is not none { continue }

    if spacing.waiting_place(troupe.progress, stop_count) is some(stop) {
      issued = Hold { id: tx.new_id(), stop, note, issued_at: tx.now, is_for_everyone: true }
      db.troupes.put(troupe_id, Troupe { ..troupe, hold: issued })
      counts.newly_held += 1
    } else {
      counts.passed_over += 1
    }
  }

  counts
}

// `hold_ids` are the holds that the coordinator's question counted, so a newer one stays. Returns
// how many of them still stood.
export mutation release(
  staff: Staff,
  edit db: State,
  edit tx: Tx,
  id: Text,
  hold_ids: List<Text>,
) -> Int {
  claim succeeds == ((old db).processions.row(id)?.phase == :under_way)
  claim if is_valid(old db) { changes_only_holds_in(old db, db, id) }
  claim if succeeds and (old db).processions.row(id) is some(its) {
    releases_all_named(old db, db, its.lineup, hold_ids, tx.now)
  }

  claim if succeeds and is_valid(old db) and (old db).processions.row(id) is some(its) {
    result == its.lineup.count(troupe_id => has_named_hold(old db, troupe_id, hold_ids))
  }

  // Nobody is sent on whom the coordinator didn't know to be held.
  claim every troupe_id: Text {
    if (old db).troupes.row(troupe_id)?.hold is some(standing) and not hold_ids.has(standing.id) {
      db.troupes.row(troupe_id)?.hold == standing
    }
  }

  lineup = access.to_direct(db, staff, id).lineup
  var released = 0
  for done, troupe_id in lineup {
    invariant releases_all_named(old db, db, lineup[..done], hold_ids, tx.now)
    invariant if is_valid(old db) {
      released == lineup[..done].count(it => has_named_hold(old db, it, hold_ids))
    }

    troupe = db.troupes.get(troupe_id) else panic("a lineup's troupes exist")
    if troupe.hold is some(standing) and hold_ids.has(standing.id) {
      db.troupes.put(troupe_id, troupe.released(tx.now))
      released += 1
    }
  }

  released
}

// ## For the claims

// No plan, position, rites or log changes, and nothing at all in another procession.
spec fn changes_only_holds_in(before: State, after: State, procession_id: Text) -> Bool {
  identical(after.processions, before.processions) and every id: Text {
    (old_row, new_row) = (before.troupes.row(id), after.troupes.row(id))
    identical(new_row, old_row)
      or old_row is some(was)
        and new_row is some(now)
        and was.procession_id == procession_id
        and identical(now, Troupe { ..was, hold: now.hold, released_at: now.released_at })
  }
}

// Each of these troupes that can wait gains a hold where it is, and every other row is as it was.
spec fn holds_all_that_can_wait(
  before: State,
  after: State,
  lineup: [Text],
  stop_count: Int,
  note: Note,
) -> Bool {
  every id: Text {
    if lineup.has(id) and is_free(before, id) and has_stop_to_wait_at(before, id, stop_count) {
      before.troupes.row(id) is some(was)
        and after.troupes.row(id) is some(now)
        and identical(now, Troupe { ..was, hold: now.hold })
        and now.hold is some(issued)
        and can_wait_at(issued.stop, was.progress, was.is_withdrawn, stop_count)
        and issued.note == note
        and not issued.is_acknowledged
        and issued.is_for_everyone
    } else {
      identical(after.troupes.row(id), before.troupes.row(id))
    }
  }
}

spec fn are_counted(counts: HoldCounts, db: State, lineup: [Text], stop_count: Int) -> Bool {
  counts.newly_held
      == lineup.count(id => is_free(db, id) and has_stop_to_wait_at(db, id, stop_count))
    and counts.passed_over
      == lineup.count(id => is_free(db, id) and not has_stop_to_wait_at(db, id, stop_count))
}

spec fn is_free(db: State, id: Text) -> Bool {
  db.troupes.row(id) is some(troupe) and troupe.hold is none and not troupe.is_withdrawn
}

spec fn has_stop_to_wait_at(db: State, id: Text, stop_count: Int) -> Bool {
  troupe = db.troupes.row(id) else return false
  stop = match troupe.progress.position {
    :gathering => return false
    :at(current) => current
    :left(last) => last + 1
  }

  can_wait_at(stop, troupe.progress, troupe.is_withdrawn, stop_count)
}

// Each of these troupes whose hold is named is released, and every other row is as it was.
spec fn releases_all_named(
  before: State,
  after: State,
  lineup: [Text],
  hold_ids: [Text],
  at: Moment,
) -> Bool {
  every id: Text {
    if lineup.has(id) and has_named_hold(before, id, hold_ids) {
      before.troupes.row(id) is some(was)
        and identical(after.troupes.row(id), some(Troupe { ..was, hold: none, released_at: at }))
    } else {
      identical(after.troupes.row(id), before.troupes.row(id))
    }
  }
}

spec fn has_named_hold(db: State, id: Text, hold_ids: [Text]) -> Bool {
  db.troupes.row(id)?.hold is some(standing) and hold_ids.has(standing.id)
}
