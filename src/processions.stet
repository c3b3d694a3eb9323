// The list of processions, and each one's life from planning to its finish.
import time
import server/backend { Staff, Tx, User }
import ./access
import ./model { AllowedGap, Name, Phase, Procession }
import ./state { State }

pub data Settings { name: Name, day: time.Date, allowed_gap: AllowedGap }
pub data Summary { key id: Text, settings: Settings, phase: Phase }

fn Summary.new(id: Str, procession: Procession) -> Summary {
  Procession { name, day, allowed_gap, phase, .. } = procession
  Summary { id, settings: Settings { name, day, allowed_gap }, phase }
}

// Those that are under way come first, and then the latest.
export query list(user: User, db: State) -> List<Summary> {
  access.processions(db, user)
    .map(((id, procession)) => Summary(id, procession))
    .sorted_by(summary => (summary.phase is :under_way, summary.settings.day))
    .reversed()
}

export mutation create(_: Staff, edit db: State, edit tx: Tx, settings: Settings) -> Text {
  Settings { name, day, allowed_gap } = settings
  id = tx.new_id()
  db.processions.insert(id, Procession { name, day, allowed_gap })
  id
}
