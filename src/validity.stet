// What's true of all the saved rows at once. `State.invariants` proves that its guards are enough
// to keep this true, so the proofs of the other rules can rest on it.
import ../share/position { Position }
import ./model { Stop, Troupe }
import ./state { State }

pub spec fn is_valid(db: State) -> Bool {
  lineups_match(db)
    and lists_nothing_twice(db)
    and positions_fit(db)
    and holds_fit(db)
    and logs_fit(db)
}

pub proof fn new_state_is_valid() { claim is_valid(State {}) }

// A guard only reads the rows that a change edited, so it says nothing of two unrelated states.
pub spec fn is_one_change(before: State, after: State) -> Bool {
  after.troupes.has_same_origin(before.troupes)
    and after.processions.has_same_origin(before.processions)
}

// ## Lineups and routes

pub spec fn lineups_match(db: State) -> Bool { troupes_are_listed(db) and listed_troupes_exist(db) }

spec fn troupes_are_listed(db: State) -> Bool {
  every id: Text {
    if db.troupes.row(id) is some(troupe) {
      db.processions.row(troupe.procession_id) is some(procession) and procession.lineup.has(id)
    }
  }
}

spec fn listed_troupes_exist(db: State) -> Bool {
  every id: Text {
    if db.processions.row(id) is some(procession) {
      every troupe_id in procession.lineup { db.troupes.row(troupe_id)?.procession_id == id }
    }
  }
}

// A temple that's visited twice is two stops, each with its own id.
pub spec fn lists_nothing_twice(db: State) -> Bool {
  every id: Text {
    if db.processions.row(id) is some(procession) {
      procession.lineup.all_distinct(troupe_id => troupe_id)
        and procession.stops.all_distinct(stop => stop.id)
    }
  }
}

// ## Positions and holds

// Nobody is at a stop that isn't on their route, or on a road beyond its end.
pub spec fn positions_fit(db: State) -> Bool {
  every id: Text {
    if db.troupes.row(id) is some(troupe)
        and db.processions.row(troupe.procession_id) is some(its) {
      match troupe.progress.position {
        :gathering => true
        :at(stop) => stop < its.stops.size
        :left(stop) => stop + 1 < its.stops.size
      }
    }
  }
}

pub spec fn holds_fit(db: State) -> Bool {
  every id: Text {
    if db.troupes.row(id) is some(troupe) and troupe.hold is some(hold) {
      not troupe.is_withdrawn and is_at_or_heading_for(troupe.progress.position, hold.stop)
    }
  }
}

pub spec fn is_at_or_heading_for(position: Position, stop: Int) -> Bool {
  match position {
    :gathering => false
    :at(current) => stop == current
    :left(last) => stop == last + 1
  }
}

// ## Logs

// A log only has places that its troupe has got to, so their stops keep their numbers.
pub spec fn logs_fit(db: State) -> Bool {
  every id: Text {
    if db.troupes.row(id) is some(troupe) {
      every entry in troupe.log { 0 < entry.position.step() <= troupe.progress.position.step() }
    }
  }
}

// `time` is the first that's logged for the position, or none if there isn't one.
pub spec fn is_logged_time(time: Moment?, troupe: Troupe, position: Position) -> Bool {
  match troupe.log.find_where(entry => entry.position == position) {
    some(index) => time == troupe.log[index].at
    none => time is none
  }
}

// ## Changes

pub spec fn changes_only_troupe(before: State, after: State, id: Text) -> Bool {
  identical(after.processions, before.processions)
    and after.troupes.differs_only_at(before.troupes, id)
}

// Each troupe stays in its procession, and the stops that it has reached or is walking toward keep
// their numbers. So a position that doesn't go down isn't a step backward on the ground either.
pub spec fn keeps_walked_routes(before: State, after: State) -> Bool {
  every id: Text {
    if before.troupes.row(id) is some(was) and after.troupes.row(id) is some(now) {
      now.procession_id == was.procession_id
        and before.processions.row(was.procession_id) is some(old_row)
        and after.processions.row(was.procession_id) is some(new_row)
        and starts_alike(old_row.stops, new_row.stops, walked_count(was.progress.position))
    }
  }
}

pub spec fn starts_alike(was: [Stop], now: [Stop], count: Int) -> Bool {
  count <= was.size
    and count <= now.size
    and every index in 0..count { was[index].id == now[index].id }
}

pub spec fn walked_count(position: Position) -> Int {
  match position {
    :gathering => 0
    :at(stop) => stop + 1
    :left(stop) => stop + 2
  }
}
