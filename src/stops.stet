// Planning a procession's route.
import calls { Edit, Seen }
import server/backend { Staff, Tx }
import ../share/minutes { Stay, Walk, default_stay, default_walk }
import ../share/ordering
import ../share/position { StopIndex, max_stops }
import ./access
import ./account
import ./decisions { DecisionId }
import ./model { Name, Procession, Stop }
import ./state { State }
import ./validity { starts_alike, walked_count }

pub data StopDetails {
  name: Name,
  host_id: Text? = none,
  walk: Walk = default_walk,
  stay: Stay = default_stay,
}

pub data PlannedStop { key id: Text, details: StopDetails }

fn PlannedStop.new(db: State, stop: Stop) -> PlannedStop {
  Stop { id, name, walk, stay, .. } = stop
  host_id = account.if_existing(db, stop.host_id)
  PlannedStop { id, details: StopDetails { name, host_id, walk, stay } }
}

fn stop_with(id: Str, details: StopDetails) -> Stop {
  StopDetails { name, host_id, walk, stay } = details
  Stop { id, name, host_id, walk, stay }
}

pub fn index_of(procession: Procession, stop_id: Str) -> StopIndex {
  procession.stops.find_where(stop => stop.id == stop_id)
    else fail calls.not_found("That stop is no longer on the route.")
}

// The store never gives out an id twice, but a proof doesn't know that.
pub fn new_id(edit tx: Tx, route: [Stop]) -> Text {
  id = tx.new_id()
  if route.any(stop => stop.id == id) { panic("a new id isn't in use") }
  id
}

export query list(staff: Staff, db: State, id: Text) -> List<PlannedStop> {
  claim if succeeds {
    db.processions.row(id) is some(saved)
      and result.size == saved.stops.size
      and every index, stop in result { stop.id == saved.stops[index].id }
  }

  access.to_coordinate(db, staff, id).stops.map(stop => PlannedStop(db, stop))
}

export mutation add(
  staff: Staff,
  edit db: State,
  edit tx: Tx,
  id: Text,
  details: StopDetails,
) -> Text {
  var procession = access.to_plan(db, staff, id)
  account.check_exists(db, details.host_id)
  if procession.stops.size >= max_stops {
    fail calls.invalid("A route can have at most {max_stops} stops.")
  }

  stop_id = new_id(edit tx, procession.stops)
  procession.stops.push(stop_with(stop_id, details))
  db.processions.put(id, procession)
  stop_id
}

export mutation update(
  staff: Staff,
  edit db: State,
  id: Text,
  stop_id: Text,
  change: Edit<StopDetails>,
  _decision_id: DecisionId = "",
) -> StopDetails {
  var procession = access.to_plan(db, staff, id)
  index = index_of(procession, stop_id)
  details = change.over(PlannedStop(db, procession.stops[index]).details)
  account.check_exists(db, details.host_id)
  procession.stops[index] = stop_with(stop_id, details)
  db.processions.put(id, procession)
  details
}

// Puts a stop just before another, or last if `before` is none.
export mutation move(staff: Staff, edit db: State, id: Text, stop_id: Text, before: Text?) {
  procession = access.to_plan(db, staff, id)
  from = index_of(procession, stop_id)
  to = if before is some(next) { index_of(procession, next) } else { procession.stops.size }
  reroute(edit db, id, procession, ordering.moved(procession.stops, from, to))
}

export mutation remove(staff: Staff, edit db: State, id: Text, seen: Seen<PlannedStop>) {
  procession = access.to_plan(db, staff, id)
  index = index_of(procession, seen.value.id)
  seen.check_unchanged(PlannedStop(db, procession.stops[index]))
  reroute(edit db, id, procession, procession.stops.filter(stop => stop.id != seen.value.id))
}

fn reroute(edit db: State, id: Str, procession: Procession, take stops: List<Stop>) {
  claim if succeeds {
    every troupe_id in procession.lineup {
      if db.troupes.row(troupe_id) is some(troupe) {
        starts_alike(procession.stops, stops, walked_count(troupe.progress.position))
      }
    }
  }

  if procession.phase is :under_way and stops.size < 2 {
    fail calls.invalid("A procession that's under way needs at least two stops.")
  }

  for index in 0..fixed_count(db, procession) {
    invariant starts_alike(procession.stops, stops, index)

    if stops.get(index)?.id != procession.stops[index].id {
      name = procession.stops[index].name
      fail calls.invalid(
        "A troupe has reached {name} or is on its way there, so that part of the route can't change."
      )
    }
  }

  for troupe in db.line_of(procession) {
    if troupe.hold is some(hold) and hold.stop >= stops.size - 1 {
      name = procession.stops[hold.stop].name
      fail calls.invalid(
        "{troupe.name} is being held at {name}, so the route can't end there. Release it first."
      )
    }
  }

  db.processions.put(id, Procession { ..procession, stops })
}

// How many stops, from the start, some troupe has reached or is walking toward.
fn fixed_count(db: State, procession: Procession) -> Int {
  claim every id in procession.lineup {
    if db.troupes.row(id) is some(troupe) { walked_count(troupe.progress.position) <= result }
  }

  positions = db.line_of(procession).map(troupe => troupe.progress.position)
  positions.filter(it => it is not :gathering).map(it => it.nearest_stop() + 1).max() else 0
}
