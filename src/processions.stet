// The list of processions, and each one's life from planning to its finish.
import calls { Edit, Seen }
import time
import server/backend { Staff, Tx, User }
import ../share/minutes { Spacing, default_spacing }
import ./access
import ./decisions { DecisionId }
import ./model { AllowedGap, Name, Phase, Procession, Troupe }
import ./state { State }
import ./validity { is_valid }

pub data Settings {
  name: Name,
  day: time.Date,
  allowed_gap: AllowedGap,
  start: time.TimeOfDay? = none,
  spacing: Spacing = default_spacing,
}

pub data Summary { key id: Text, settings: Settings, phase: Phase }

pub fn Summary.new(id: Str, procession: Procession) -> Summary {
  Procession { name, day, allowed_gap, start, spacing, phase, .. } = procession
  Summary { id, settings: Settings { name, day, allowed_gap, start, spacing }, phase }
}

// Those that are under way come first, and then the latest.
export query list(user: User, db: State) -> List<Summary> {
  claim succeeds
  claim if succeeds and is_valid(db) {
    every id: Text {
      result.any(summary => summary.id == id) == access.has_part_in(db, user, id)
    }
  }

  claim if succeeds {
    every summary in result {
      db.processions.row(summary.id) is some(saved) and summary == Summary(summary.id, saved)
    }
  }

  access.processions(db, user)
    .map(((id, procession)) => Summary(id, procession))
    .sorted_by(summary => (summary.phase is :under_way, summary.settings.day))
    .reversed()
}

export mutation create(_: Staff, edit db: State, edit tx: Tx, settings: Settings) -> Text {
  Settings { name, day, allowed_gap, start, spacing } = settings
  id = tx.new_id()
  db.processions.insert(id, Procession { name, day, allowed_gap, start, spacing })
  id
}

export mutation update(
  staff: Staff,
  edit db: State,
  id: Text,
  change: Edit<Settings>,
  _decision_id: DecisionId = "",
) -> Settings {
  procession = access.to_plan(db, staff, id)
  Settings { name, day, allowed_gap, start, spacing } =
    change.over(Summary(id, procession).settings)
  db.processions.put(id, Procession { ..procession, name, day, allowed_gap, start, spacing })
  Settings { name, day, allowed_gap, start, spacing }
}

// Starts, finishes or reopens a procession.
export mutation set_phase(
  staff: Staff,
  edit db: State,
  seen: Seen<Summary>,
  phase: Phase,
  _decision_id: DecisionId = "",
) {
  claim if succeeds { db.processions.row(seen.value.id)?.phase == phase }

  // Its troupes lose nothing but their holds, and no other procession is touched.
  claim db.processions.differs_only_at(old db.processions, seen.value.id)
  claim if is_valid(old db) {
    every troupe_id: Text {
      was = (old db).troupes.row(troupe_id)
      identical(db.troupes.row(troupe_id), was)
        or was is some(troupe)
          and troupe.procession_id == seen.value.id
          and identical(db.troupes.row(troupe_id), some(Troupe { ..troupe, hold: none }))
    }
  }

  id = seen.value.id
  procession = access.to_coordinate(db, staff, id)
  seen.check_unchanged(Summary(id, procession))
  if phase_refusal(procession.phase, phase) is some(reason) { fail calls.invalid(reason) }
  if procession.phase is :planning and (procession.stops.size < 2 or procession.lineup.is_empty()) {
    fail calls.invalid("Add at least two stops and a troupe first.")
  }

  db.processions.put(id, Procession { ..procession, phase })

  // Reopening does this too, for any leftover holds (hold_claims.stet).
  end_holds(edit db, procession.lineup)
}

fn end_holds(edit db: State, lineup: [Text]) {
  for done, troupe_id in lineup {
    invariant every id: Text {
      was = (old db).troupes.row(id)
      identical(
        db.troupes.row(id),
        if was is some(troupe) and lineup[..done].has(id) {
          some(Troupe { ..troupe, hold: none })
        } else {
          was
        },
      )
    }

    troupe = db.troupes.get(troupe_id) else panic("a lineup's troupes exist")
    if troupe.hold is not none { db.troupes.put(troupe_id, Troupe { ..troupe, hold: none }) }
  }
}

table phase_refusal(current: Phase, wanted: Phase) -> Str? {
  :planning or :finished | :under_way => none
  :under_way             | :finished  => none
  :planning              | _          => "This procession hasn't started yet."
  :under_way             | _          => "This procession has already started."
  :finished              | _          => "This procession has finished."
}

export mutation delete(staff: Staff, edit db: State, seen: Seen<Summary>) {
  id = seen.value.id
  procession = access.to_coordinate(db, staff, id)
  seen.check_unchanged(Summary(id, procession))
  if procession.phase is :under_way { fail calls.invalid("Finish the procession first.") }

  db.processions.remove(id)
  remove_troupes(edit db, id)
}

fn remove_troupes(edit db: State, procession_id: Text) {
  claim identical(db, State { ..old db, troupes: db.troupes })
  claim db.troupes.has_same_origin(old db.troupes)
  claim every id: Text {
    was = (old db).troupes.row(id)
    identical(db.troupes.row(id), if was?.procession_id == procession_id { none } else { was })
  }

  troupe_ids = db.troupes.all_with_key(it => it.procession, procession_id).keys()
  for done, troupe_id in troupe_ids {
    invariant every id: Text {
      was = (old db).troupes.row(id)
      identical(db.troupes.row(id), if troupe_ids[..done].has(id) { none } else { was })
    }

    db.troupes.remove(troupe_id)
  }
}
