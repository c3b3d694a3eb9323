// Who may see and do what. Queries and mutations get their rows from these functions, and don't
// test the user themselves.
import calls
import server/backend { Staff, User }
import ./model { Procession, Troupe }
import ./roles { Role }
import ./state { State }

// A stranger is told the same whether or not the procession exists.
const no_procession = "That procession doesn't exist, or you have no part in it."
pub const no_troupe = "That troupe doesn't exist, or you have no part in its procession."

pub fn is_coordinator(user: User) -> Bool { user.role >= Role.coordinator.rank() }

pub fn is_marshal(user: User, troupe: Troupe) -> Bool { troupe.marshal_id == user.id }

fn may_see(db: State, user: User, procession: Procession) -> Bool {
  is_coordinator(user)
    or procession.stops.any(stop => stop.host_id == user.id)
    or procession.lineup.any(id => db.troupes.get(id) is some(troupe) and is_marshal(user, troupe))
}

// The processions that the user may see, with their ids.
pub fn processions(db: State, user: User) -> List<(Text, Procession)> {
  db.processions.all().to_list().filter(((_, procession)) => may_see(db, user, procession))
}

// Only a coordinator's call can supply a `Staff`, and every coordinator runs every procession.
pub fn to_coordinate(db: State, _: Staff, id: Str) -> Procession {
  db.processions.get(id) else fail calls.not_found(no_procession)
}

pub fn to_plan(db: State, staff: Staff, id: Str) -> Procession {
  procession = to_coordinate(db, staff, id)
  if procession.phase is :finished { fail calls.invalid("This procession has finished.") }
  procession
}

pub fn troupe_to_direct(db: State, staff: Staff, id: Str) -> (Troupe, Procession) {
  troupe = db.troupes.get(id) else fail calls.not_found(no_troupe)
  (troupe, to_plan(db, staff, troupe.procession_id))
}
