// When each troupe arrived at each stop and left it, for everyone who sees the board. The whole log
// is too long to send to a phone, so it's read one troupe or one stop at a time.
import server/backend { User }
import ../share/position { StopIndex }
import ./access
import ./model { Troupe }
import ./state { State }
import ./validity { is_logged_time, is_valid }

// One troupe at one stop. The id and the name are the stop's in a troupe's log, and the troupe's in
// a stop's.
pub data Visit { key id: Text, name: Text, arrived: Moment?, left: Moment? }

fn Visit.new(id: Str, name: Str, troupe: Troupe, stop: StopIndex) -> Visit {
  Visit { id, name, arrived: troupe.logged_at(:at(stop)), left: troupe.logged_at(:left(stop)) }
}

// A screen may still be following a troupe or a stop when it's removed. That's only allowed before
// it has any times, so each of these is then empty.
export query of_troupe(user: User, db: State, id: Text, troupe_id: Text) -> List<Visit> {
  claim if is_valid(db) { succeeds == access.has_part_in(db, user, id) }
  claim if succeeds and db.processions.row(id) is some(saved) {
    if saved.lineup.has(troupe_id) {
      result.size == saved.stops.size and every stop, visit in result {
        visit.id == saved.stops[stop].id and has_logged_times(visit, db, troupe_id, stop)
      }
    } else {
      result.is_empty()
    }
  }

  procession = access.procession(db, user, id)
  if not procession.lineup.has(troupe_id) { return [] }
  troupe = db.troupes.get(troupe_id) else panic("a lineup's troupes exist")
  route = procession.stops
  List.filled_by(route.size, stop => Visit(route[stop].id, route[stop].name, troupe, stop))
}

export query at_stop(user: User, db: State, id: Text, stop_id: Text) -> List<Visit> {
  claim if is_valid(db) { succeeds == access.has_part_in(db, user, id) }
  claim if succeeds and db.processions.row(id) is some(saved) {
    if saved.stops.find_where(it => it.id == stop_id) is some(stop) {
      result.size == saved.lineup.size and every place, visit in result {
        visit.id == saved.lineup[place] and has_logged_times(visit, db, visit.id, stop)
      }
    } else {
      result.is_empty()
    }
  }

  procession = access.procession(db, user, id)
  stop = procession.stops.find_where(it => it.id == stop_id) else return []
  line = db.line_of(procession)
  List.filled_by(
    line.size,
    place => Visit(procession.lineup[place], line[place].name, line[place], stop),
  )
}

spec fn has_logged_times(visit: Visit, db: State, troupe_id: Text, stop: Int) -> Bool {
  db.troupes.row(troupe_id) is some(troupe)
    and StopIndex.of(stop) is some(index)
    and is_logged_time(visit.arrived, troupe, :at(index))
    and is_logged_time(visit.left, troupe, :left(index))
}
