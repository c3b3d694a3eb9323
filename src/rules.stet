// The tests that `State.rules` makes of each change. state.tests breaks each one on purpose.
import server/saved_state { Tx }
import ./model { Hold, LogEntry, Procession, Progress, Troupe }
import ./roles { Role }
import ./state { State }
import ./validity {
  holds_fit, is_one_change, lineups_match, lists_nothing_twice, logs_fit, positions_fit,
}

fn is_by_coordinator(tx: Tx) -> Bool { tx.role >= Role.coordinator.rank() }

// ## Accounts

pub fn names_are_own(before: State, after: State, tx: Tx) -> Bool {
  is_by_coordinator(tx) or after.names.all_changes(before.names, (id, _, _) => id == tx.user_id)
}

// ## Planning

pub fn only_coordinators_plan(before: State, after: State, tx: Tx) -> Bool {
  same_processions = after.processions.all_changes(before.processions, (_, _, _) => false)
  same_troupes = after.troupes.all_changes(before.troupes, (_, old_troupe, new_troupe) => {
    old_troupe is some(was) and new_troupe is some(now) and has_same_plan(was, now)
  })

  is_by_coordinator(tx) or (same_processions and same_troupes)
}

fn has_same_plan(was: Troupe, now: Troupe) -> Bool {
  was.procession_id == now.procession_id
    and was.name == now.name
    and was.kind == now.kind
    and was.marshal_id == now.marshal_id
    and was.is_withdrawn == now.is_withdrawn
}

pub fn phases_go_in_order(before: State, after: State) -> Bool {
  after.processions.all_changes(before.processions, (_, old_row, new_row) => {
    was = old_row else return true
    now = new_row else return was.phase is not :under_way
    was.phase is :planning or now.phase is not :planning
  })
}

// A position only has a meaning on its own procession's route.
pub fn troupes_stay_in_their_procession(before: State, after: State) -> Bool {
  after.troupes.all_changes(before.troupes, (_, old_troupe, new_troupe) => {
    (some(was), some(now)) = (old_troupe, new_troupe) else return true
    was.procession_id == now.procession_id
  })
}

// A position holds a stop's number, so reordering the stops under a troupe would move it.
pub fn walked_route_is_fixed(before: State, after: State) -> Bool {
  after.processions.all_changes(before.processions, (_, old_row, new_row) => {
    (some(was), some(now)) = (old_row, new_row) else return true
    was.lineup.all(id => keeps_stops_for(progress_of(before.troupes.get(id)), was, now))
  })
}

fn keeps_stops_for(progress: Progress, was: Procession, now: Procession) -> Bool {
  if progress.position is :gathering { return true }
  for index in 0..=progress.position.nearest_stop() {
    if was.stops.get(index)?.id != now.stops.get(index)?.id { return false }
  }

  true
}

// Each troupe is in its procession's lineup, and a lineup has no other ids. Either table can break
// that, so the changed rows of both are tested.
pub fn lineups_agree(before: State, after: State) -> Bool {
  claim if result and is_one_change(before, after) and lineups_match(before) {
    lineups_match(after)
  }

  troupes_agree = after.troupes.all_changes(before.troupes, (id, old_troupe, new_troupe) => {
    (old_troupe is not some(was) or agrees(after, was.procession_id, id))
      and (new_troupe is not some(now) or agrees(after, now.procession_id, id))
  })

  troupes_agree and after.processions.all_changes(before.processions, (id, old_row, new_row) => {
    (old_row is not some(was) or was.lineup.all(troupe_id => agrees(after, id, troupe_id)))
      and (new_row is not some(now) or now.lineup.all(troupe_id => agrees(after, id, troupe_id)))
  })
}

fn agrees(db: State, procession_id: Str, troupe_id: Text) -> Bool {
  is_listed =
    db.processions.get(procession_id) is some(procession) and procession.lineup.has(troupe_id)
  is_listed == (db.troupes.get(troupe_id)?.procession_id == procession_id)
}

pub fn each_is_listed_once(before: State, after: State) -> Bool {
  claim if result and is_one_change(before, after) and lists_nothing_twice(before) {
    lists_nothing_twice(after)
  }

  claim if is_one_change(before, after) and lists_nothing_twice(after) { result }

  after.processions.all_changes(before.processions, (_, _, new_row) => {
    now = new_row else return true
    are_distinct(now.lineup) and are_distinct(now.stops.map(stop => stop.id))
  })
}

fn are_distinct(ids: [Text]) -> Bool {
  claim result == ids.all_distinct(id => id)

  for index, id in ids {
    if ids[..index].has(id) { return false }
  }

  true
}

// ## Reports

// A troupe that's being added or removed counts as not having checked in.
fn progress_of(troupe: Troupe?) -> Progress { troupe?.progress else Progress {} }

pub fn only_marshals_report(before: State, after: State, tx: Tx) -> Bool {
  after.troupes.all_changes(before.troupes, (_, old_troupe, new_troupe) => {
    now = new_troupe else return true
    marshal_id = if old_troupe is some(was) { was.marshal_id } else { now.marshal_id }
    is_under_way = after.processions.get(now.procession_id)?.phase == :under_way
    now.progress == progress_of(old_troupe) or (marshal_id == tx.user_id and is_under_way)
  })
}

pub fn nobody_moves_backward(before: State, after: State) -> Bool {
  after.troupes.all_changes(before.troupes, (_, old_troupe, new_troupe) => {
    was = old_troupe else return true
    goes_with_procession = new_troupe is none and not after.processions.has(was.procession_id)
    goes_with_procession or progress_of(new_troupe).position.step() >= was.progress.position.step()
  })
}

// A marshal at a temple's door may mark the rites before pressing Arrived.
pub fn rites_outlast_arrival(before: State, after: State) -> Bool {
  after.troupes.all_changes(before.troupes, (_, old_troupe, new_troupe) => {
    (was, now) = (progress_of(old_troupe), progress_of(new_troupe))
    (:left(last), :at(stop)) = (was.position, now.position) else return true
    stop != last + 1 or now.is_performing_rites or not was.is_performing_rites
  })
}

// A report can break this, and so can a shorter route.
pub fn troupes_are_on_route(before: State, after: State) -> Bool {
  claim if result
      and is_one_change(before, after)
      and lineups_match(after)
      and positions_fit(before) {
    positions_fit(after)
  }

  all_affected_troupes(before, after, id => is_on_route(after, id))
}

fn is_on_route(db: State, troupe_id: Str) -> Bool {
  troupe = db.troupes.get(troupe_id) else return true
  position = troupe.progress.position
  position is :gathering or position.nearest_stop() < stop_count(db, troupe)
}

fn stop_count(db: State, troupe: Troupe) -> Size {
  db.processions.read(troupe.procession_id, procession => procession.stops.size) else 0
}

// Tests each troupe that changed, or whose procession did.
fn all_affected_troupes(before: State, after: State, test: fn(Text) -> Bool) -> Bool {
  after.troupes.all_changes(before.troupes, (id, _, _) => test(id))
    and after.processions.all_changes(before.processions, (_, _, new_row) => {
      new_row is not some(now) or now.lineup.all(id => test(id))
    })
}

// ## The log

// A log can only gain the move that this change makes, at the server's time.
pub fn logs_only_gain_moves(before: State, after: State, tx: Tx) -> Bool {
  after.troupes.all_changes(before.troupes, (_, old_troupe, new_troupe) => {
    was = old_troupe else return new_troupe is not some(added) or added.log.is_empty()
    now = new_troupe else return was.log.is_empty() or not after.processions.has(was.procession_id)
    position = now.progress.position
    now.log == was.log
      or (position != was.progress.position
        and now.log == was.log + [LogEntry { position, at: tx.now }])
  })
}

// So each logged time is on the part of the route that never changes.
pub fn logs_are_behind_troupes(before: State, after: State) -> Bool {
  claim if result and is_one_change(before, after) and logs_fit(before) { logs_fit(after) }

  after.troupes.all_changes(before.troupes, (_, _, new_troupe) => {
    now = new_troupe else return true
    now.log.all(entry => 0 < entry.position.step() <= now.progress.position.step())
  })
}

// ## Holds
//
// Some of these have to put up with leftover holds, which hold_claims.stet explains.

pub fn only_coordinators_hold(before: State, after: State, tx: Tx) -> Bool {
  is_by_coordinator(tx)
    or after.troupes.all_changes(before.troupes, (_, old_troupe, new_troupe) => {
      (some(was), some(now)) = (old_troupe, new_troupe) else return true
      was.hold == now.hold or (was.marshal_id == tx.user_id and answers_hold(was, now))
    })
}

// A marshal can acknowledge a hold, or end it by reporting that the troupe has gone past it.
fn answers_hold(was: Troupe, now: Troupe) -> Bool {
  hold = was.hold else return false
  if now.hold is none { return now.progress.position.nearest_stop() > hold.stop }
  now.hold == Hold { ..hold, is_acknowledged: true }
}

// The coordinator takes "Acknowledged" to mean that whoever leads the troupe now has seen the hold.
pub fn only_marshals_acknowledge(before: State, after: State, tx: Tx) -> Bool {
  after.troupes.all_changes(before.troupes, (_, old_troupe, new_troupe) => {
    now = new_troupe else return true
    if now.hold?.is_acknowledged != true { return true }
    was = old_troupe else return false
    was.marshal_id == now.marshal_id and (was.hold == now.hold or now.marshal_id == tx.user_id)
  })
}

// A hold that was issued before the rites began stays.
pub fn no_hold_begins_during_rites(before: State, after: State) -> Bool {
  after.troupes.all_changes(before.troupes, (_, old_troupe, new_troupe) => {
    now = new_troupe else return true
    hold = now.hold else return true
    is_old = old_troupe is some(was)
      and was.hold is some(earlier)
      and earlier.id == hold.id
      and earlier.stop == hold.stop
    is_old or not now.progress.is_performing_rites
  })
}

// A held troupe is marching, and is at its hold's stop or heading there. So no hold, new or old, is
// for a stop that's been left.
pub fn held_troupes_are_at_their_holds(before: State, after: State) -> Bool {
  claim if result and is_one_change(before, after) and holds_fit(before) { holds_fit(after) }

  after.troupes.all_changes(before.troupes, (_, _, new_troupe) => {
    now = new_troupe else return true
    hold = now.hold else return true
    position = now.progress.position
    not now.is_withdrawn and position is not :gathering and position.nearest_stop() == hold.stop
  })
}

pub fn holds_end_at_the_finish(before: State, after: State) -> Bool {
  all_affected_troupes(before, after, id => {
    troupe = after.troupes.get(id) else return true
    troupe.hold is none or not (has_finished(before, troupe) or has_finished(after, troupe))
  })
}

fn has_finished(db: State, troupe: Troupe) -> Bool {
  db.processions.read(troupe.procession_id, procession => procession.phase) == :finished
}

pub fn nobody_is_held_at_the_end(before: State, after: State) -> Bool {
  all_affected_troupes(before, after, id => {
    not is_held_at_the_end(after, id) or is_held_at_the_end(before, id)
  })
}

fn is_held_at_the_end(db: State, troupe_id: Str) -> Bool {
  troupe = db.troupes.get(troupe_id) else return false
  troupe.hold is some(hold) and hold.stop >= stop_count(db, troupe) - 1
}
