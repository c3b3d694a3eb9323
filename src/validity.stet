// What's true of all the saved rows at once. `State.invariants` proves that its guards are enough
// to keep this true, so the proofs of the other rules can rest on it.
import ./state { State }

pub spec fn is_valid(db: State) -> Bool { lineups_match(db) }

pub proof fn new_state_is_valid() { claim is_valid(State {}) }

// A guard only reads the rows that a change edited, so it says nothing of two unrelated states.
pub spec fn is_one_change(before: State, after: State) -> Bool {
  after.troupes.has_same_origin(before.troupes)
    and after.processions.has_same_origin(before.processions)
}

// ## Lineups

pub spec fn lineups_match(db: State) -> Bool { troupes_are_listed(db) and listed_troupes_exist(db) }

spec fn troupes_are_listed(db: State) -> Bool {
  every id: Text {
    if db.troupes.row(id) is some(troupe) {
      db.processions.row(troupe.procession_id) is some(procession) and procession.lineup.has(id)
    }
  }
}

spec fn listed_troupes_exist(db: State) -> Bool {
  every id: Text {
    if db.processions.row(id) is some(procession) {
      every troupe_id in procession.lineup { db.troupes.row(troupe_id)?.procession_id == id }
    }
  }
}
