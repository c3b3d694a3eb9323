// Who may see and do what. Queries and mutations get their rows from these functions, and don't
// test the user themselves.
import server/backend { User }
import ./model { Procession }
import ./roles { Role }
import ./state { State }

pub fn is_coordinator(user: User) -> Bool { user.role >= Role.coordinator.rank() }

// The processions that the user may see, with their ids.
pub fn processions(db: State, user: User) -> List<(Text, Procession)> {
  if is_coordinator(user) { db.processions.all().to_list() } else { [] }
}
