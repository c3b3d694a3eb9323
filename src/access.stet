// Who may see and do what. Queries and mutations get their rows from these functions, and don't
// test the user themselves.
import calls
import server/backend { Staff, User }
import ./model { Procession, Stop, Troupe }
import ./roles { Role }
import ./state { State }
import ./validity { lineups_match }

// A stranger is told the same whether or not the procession exists.
const no_procession = "That procession doesn't exist, or you have no part in it."
pub const no_troupe = "That troupe doesn't exist, or you have no part in its procession."

pub fn is_coordinator(user: User) -> Bool { user.role >= Role.coordinator.rank() }

pub fn is_marshal(user: User, troupe: Troupe) -> Bool { troupe.marshal_id == user.id }

pub fn is_host(user: User, stop: Stop) -> Bool { stop.host_id == user.id }

// Who is meant to see a procession. `may_see` only looks through its lineup, which is quicker.
pub spec fn has_part_in(db: State, user: User, id: Str) -> Bool {
  db.processions.row(id) is some(procession)
    and (user.role >= Role.coordinator.rank()
      or (any stop in procession.stops { stop.host_id == user.id })
      or any troupe_id: Text {
        db.troupes.row(troupe_id) is some(troupe)
          and troupe.procession_id == id
          and troupe.marshal_id == user.id
      })
}

fn may_see(db: State, user: User, procession: Procession) -> Bool {
  is_coordinator(user)
    or procession.stops.any(stop => is_host(user, stop))
    or procession.lineup.any(id => db.troupes.get(id) is some(troupe) and is_marshal(user, troupe))
}

// The processions that the user may see, with their ids.
pub fn processions(db: State, user: User) -> List<(Text, Procession)> {
  claim every entry in result { identical(db.processions.row(entry.0), some(entry.1)) }
  claim if lineups_match(db) {
    every id: Text {
      result.any(entry => entry.0 == id) == has_part_in(db, user, id)
    }
  }

  db.processions.all().to_list().filter(((_, procession)) => may_see(db, user, procession))
}

pub fn procession(db: State, user: User, id: Str) -> Procession {
  if db.processions.get(id) is some(found) and may_see(db, user, found) { return found }
  fail calls.not_found(no_procession)
}

pub spec fn may_report(db: State, user: User, troupe_id: Str) -> Bool {
  db.troupes.row(troupe_id) is some(saved)
    and saved.marshal_id == user.id
    and not saved.is_withdrawn
    and db.processions.row(saved.procession_id)?.phase == :under_way
}

// The rules would all hold if every report were refused, so this claims exactly who is let through.
pub fn troupe_to_report(db: State, user: User, id: Str) -> Troupe {
  claim succeeds == may_report(db, user, id)

  troupe = db.troupes.get(id) else fail calls.not_found(no_troupe)
  marching_in = db.processions.get(troupe.procession_id) else fail calls.not_found(no_troupe)
  if not is_marshal(user, troupe) {
    if not may_see(db, user, marching_in) { fail calls.not_found(no_troupe) }
    fail calls.forbidden("Only the marshal of {troupe.name} can report for it.")
  }

  if troupe.is_withdrawn { fail calls.invalid("{troupe.name} has been withdrawn.") }

  match marching_in.phase {
    :planning => fail calls.invalid("This procession hasn't started yet.")
    :under_way => troupe
    :finished => fail calls.invalid("This procession has finished.")
  }
}

// Only a coordinator's call can supply a `Staff`, and every coordinator runs every procession.
pub fn to_coordinate(db: State, _: Staff, id: Str) -> Procession {
  db.processions.get(id) else fail calls.not_found(no_procession)
}

pub fn to_plan(db: State, staff: Staff, id: Str) -> Procession {
  procession = to_coordinate(db, staff, id)
  if procession.phase is :finished { fail calls.invalid("This procession has finished.") }
  procession
}

pub fn to_direct(db: State, staff: Staff, id: Str) -> Procession {
  procession = to_plan(db, staff, id)
  if procession.phase is :planning { fail calls.invalid("This procession hasn't started yet.") }
  procession
}

// Holds use this too. Before the start nobody has checked in, so they're refused for that.
pub fn troupe_to_plan(db: State, staff: Staff, id: Str) -> (Troupe, Procession) {
  troupe = db.troupes.get(id) else fail calls.not_found(no_troupe)
  (troupe, to_plan(db, staff, troupe.procession_id))
}
