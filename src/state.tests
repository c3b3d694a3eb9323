// These tests break each rule in rules.stet on purpose. The mutations never do, so nothing else
// would notice if a rule were weakened or removed.
import time
import ../share/position { Position }
import ./model { Hold, LogEntry, Phase, Progress, Stop }

// Cho is a coordinator, and everyone else is a member.
fn is_allowed(user_id: Str, before: State, make_edit: fn(edit State)) -> Bool {
  role = if user_id == "cho" { Role.coordinator } else { Role.member }
  var after = copy before, tx = saved_state.fake_tx(user_id, Moment.epoch(), role.rank())
  make_edit(edit after)
  saved_state.run_rules(before, after, edit tx)
  tx.broken_rule is none
}

fn spring() -> State {
  var db = State {}
  stops = ["gate", "east", "west", "home"].map(id => Stop { id, name: "A temple" })
  day = time.date(Moment.epoch())
  db.processions.insert("spring", Procession {
    name: "Spring",
    day,
    allowed_gap: 1,
    phase: :under_way,
    stops,
    lineup: ["drums"],
  })

  db.troupes.insert("drums", Troupe {
    procession_id: "spring",
    name: "Drums",
    kind: :musicians,
    marshal_id: "ann",
    progress: Progress { position: :at(1) },
  })

  db
}

fn may_edit_troupe(user_id: Str, before: State, change: fn(edit Troupe)) -> Bool {
  is_allowed(user_id, before, db => { _ = db.troupes.update("drums", row => change(edit row)) })
}

fn may_edit_procession(user_id: Str, before: State, change: fn(edit Procession)) -> Bool {
  is_allowed(user_id, before, db => {
    _ = db.processions.update("spring", row => change(edit row))
  })
}

test "only a coordinator can set someone else's name" {
  user_id = each("ann", "bo", "cho")
  expect is_allowed(user_id, spring(), db => db.names.put("ann", "Ann")) == (user_id != "bo")
}

test "only a coordinator can change a procession" {
  user_id = each("ann", "cho")
  expect may_edit_procession(user_id, spring(), it => { it.allowed_gap = 5 }) == (user_id == "cho")
}

test "a procession that's under way isn't deleted, and none goes back to planning" {
  phase = each(Phase.all)
  var before = spring()
  _ = before.processions.update("spring", row => { row.phase = phase })
  expect may_edit_procession("cho", before, it => { it.phase = :planning }) == (phase is :planning)
  expect is_allowed("cho", before, db => {
    db.processions.remove("spring")
    db.troupes.remove("drums")
  }) == (phase is not :under_way)
}

test "only a coordinator can add, edit or remove a troupe" {
  user_id = each("ann", "bo", "cho")
  expect may_edit_troupe(user_id, spring(), it => { it.marshal_id = "bo" }) == (user_id == "cho")
  lions = Troupe { procession_id: "spring", name: "Lions", kind: :performers }
  expect is_allowed(user_id, spring(), db => {
    db.troupes.put("lions", lions)
    _ = db.processions.update("spring", row => row.lineup.push("lions"))
  }) == (user_id == "cho")
}

test "only its marshal reports for a troupe, while its procession is under way" {
  (user_id, phase) = (each("ann", "bo", "cho"), each(Phase.all))
  var db = spring()
  _ = db.processions.update("spring", row => { row.phase = phase })
  may = user_id == "ann" and phase is :under_way
  expect may_edit_troupe(user_id, db, it => { it.progress.position = :left(1) }) == may
  expect may_edit_troupe(user_id, db, it => { it.progress.is_performing_rites = true }) == may
}

test "a troupe never moves backward, or vanishes from the road" {
  expect not may_edit_troupe("ann", spring(), it => { it.progress.position = :left(0) })
  expect not is_allowed("cho", spring(), db => {
    db.troupes.remove("drums")
    _ = db.processions.update("spring", row => row.lineup.clear())
  })
}

test "arriving at the stop that a troupe was heading for never ends its rites" {
  var db = spring()
  _ = db.troupes.update("drums", row => {
    row.progress = Progress { position: :left(1), is_performing_rites: true }
  })

  position = each(Position.left(1), :at(2), :left(2), :at(3))
  expect may_edit_troupe("ann", db, it => { it.progress = Progress { position } })
    == (position != :at(2))
  expect may_edit_troupe("ann", db, it => { it.progress.position = :at(2) })
}

test "the route that has been walked never changes" {
  expect may_edit_procession("cho", spring(), it => it.stops.swap(2, 3))
  expect not may_edit_procession("cho", spring(), it => it.stops.swap(1, 2))
}

test "the stop that a troupe is walking toward doesn't change either" {
  var db = spring()
  _ = db.troupes.update("drums", row => { row.progress.position = :left(1) })
  expect may_edit_procession("cho", db, it => it.stops.truncate(3))
  expect not may_edit_procession("cho", db, it => it.stops.swap(2, 3))
}

test "a troupe stays in its procession" {
  var before = spring()
  original = before.processions.get("spring") else panic("it was just added")
  before.processions.insert("autumn", Procession { ..original, lineup: [] })
  expect not is_allowed("cho", before, db => {
    _ = db.troupes.update("drums", row => { row.procession_id = "autumn" })
    _ = db.processions.update("spring", row => row.lineup.clear())
    _ = db.processions.update("autumn", row => row.lineup.push("drums"))
  })
}

test "a lineup has just its procession's troupes" {
  var unlisted = spring(), missing = spring()
  _ = unlisted.processions.update("spring", row => row.lineup.clear())
  missing.troupes.remove("drums")
  expect rules.lineups_agree(State {}, spring())
  expect not rules.lineups_agree(spring(), unlisted) and not rules.lineups_agree(spring(), missing)
}

test "no troupe or stop is listed twice, though two stops may have one name" {
  place = each(0..2)
  expect not may_edit_procession("cho", spring(), it => it.lineup.insert(place, "drums"))
  id = each("gate", "east", "west", "home", "another")
  expect may_edit_procession("cho", spring(), it => it.stops.push(Stop { id, name: "A temple" }))
    == (id == "another")
}

const arrival = LogEntry { position: :at(1), at: Moment.epoch() - 5m }

fn with_arrival_logged() -> State {
  var db = spring()
  _ = db.troupes.update("drums", row => row.log.push(arrival))
  db
}

test "a logged time is never changed or lost, short of deleting its procession" {
  user_id = each("ann", "cho")
  var before = with_arrival_logged()
  expect not may_edit_troupe(user_id, before, it => { it.log[0].at = Moment.epoch() })
  expect not may_edit_troupe(user_id, before, it => { it.log[0].position = :at(0) })
  expect not may_edit_troupe(user_id, before, it => it.log.clear())

  _ = before.processions.update("spring", row => { row.phase = :finished })
  expect is_allowed("cho", before, db => {
    db.processions.remove("spring")
    db.troupes.remove("drums")
  })
}

test "a log only gains the move that's being made, at the server's time" {
  (position, at) = (each(Position.at(0), :left(1), :at(2)), Moment.epoch() + each(-1s, 0s))
  expect may_edit_troupe("ann", with_arrival_logged(), it => {
    it.progress.position = :left(1)
    it.log.push(LogEntry { position, at })
  }) == (position == :left(1) and at == Moment.epoch())
}

test "no time is made up for a troupe that hasn't moved, or for a new one" {
  made_up = LogEntry { position: :at(1), at: Moment.epoch() }
  expect not may_edit_troupe("ann", spring(), it => it.log.push(made_up))
  log = each<List<LogEntry>>([], [made_up])
  drums = spring().troupes.get("drums") else panic("it was just added")
  expect is_allowed("cho", spring(), db => {
    db.troupes.put("lions", Troupe { ..drums, marshal_id: "cho", log })
    _ = db.processions.update("spring", row => row.lineup.push("lions"))
  }) == log.is_empty()
}

test "a log only has places that its troupe has got to" {
  position = each(Position.gathering, :at(0), :at(1), :left(1))
  var db = spring()
  _ = db.troupes.update("drums", row => row.log.push(LogEntry { ..arrival, position }))
  expect rules.logs_are_behind_troupes(State {}, db) == (position is :at(_))
}

const hold_at_east = Hold { id: "1", stop: 1, note: "", issued_at: Moment.epoch() }

test "only a coordinator issues or releases a hold" {
  user_id = each("ann", "bo", "cho")
  expect may_edit_troupe(user_id, spring(), it => { it.hold = hold_at_east }) == (user_id == "cho")
  held = held_at_east()
  expect may_edit_troupe(user_id, held, it => { it.hold = none }) == (user_id == "cho")
  acknowledged = Hold { ..hold_at_east, is_acknowledged: true }
  expect may_edit_troupe(user_id, held, it => { it.hold = acknowledged }) == (user_id == "ann")
}

test "an acknowledgment doesn't pass to another marshal, or to another hold" {
  acknowledged = Hold { ..hold_at_east, is_acknowledged: true }
  var db = spring()
  _ = db.troupes.update("drums", row => { row.hold = acknowledged })
  marshal_id = each<Text?>("bo", "cho", none)
  expect not may_edit_troupe("cho", db, it => { it.marshal_id = marshal_id })
  expect not may_edit_troupe("cho", db, it => { it.hold = Hold { ..acknowledged, id: "2" } })
  expect may_edit_troupe("cho", db, it => {
    it.marshal_id = marshal_id
    it.hold = hold_at_east
  })
}

test "no hold is issued during rites, or for a stop that's been left" {
  expect not may_edit_troupe("cho", spring(), it => { it.hold = Hold { ..hold_at_east, stop: 0 } })
  var performing = spring()
  _ = performing.troupes.update("drums", row => { row.progress.is_performing_rites = true })
  expect not may_edit_troupe("cho", performing, it => { it.hold = hold_at_east })
}

fn held_at_east() -> State {
  var db = spring()
  _ = db.troupes.update("drums", row => { row.hold = hold_at_east })
  db
}

test "a check-in can't leave a hold standing behind the troupe" {
  position = each(Position.left(1), :at(2))
  expect not may_edit_troupe("ann", held_at_east(), it => { it.progress.position = position })
  expect may_edit_troupe("ann", held_at_east(), it => {
    it.progress.position = position
    it.hold = none
  })
}

test "no hold is on a troupe that has withdrawn" {
  expect not may_edit_troupe("cho", held_at_east(), it => { it.is_withdrawn = true })
  var withdrawn = spring()
  _ = withdrawn.troupes.update("drums", row => { row.is_withdrawn = true })
  expect not may_edit_troupe("cho", withdrawn, it => { it.hold = hold_at_east })
}

// The route has four stops, so nobody can be held at 3 or later.
test "a hold is only for the stop that a troupe is at or heading for, and never the last" {
  (position, possible) = each<(Position, Int?)>(
    (:gathering, none),
    (:at(0), 0),
    (:left(0), 1),
    (:at(2), 2),
    (:left(2), none),
    (:at(3), none),
  )
  var db = spring()
  _ = db.troupes.update("drums", row => { row.progress.position = position })
  for stop in 0..6 {
    is_issued = may_edit_troupe("cho", db, it => { it.hold = Hold { ..hold_at_east, stop } })
    expect is_issued == (possible == stop)
  }
}

test "a route can't be cut short to end at a hold" {
  expect may_edit_procession("cho", spring(), it => it.stops.truncate(2))
  expect may_edit_procession("cho", held_at_east(), it => it.stops.truncate(3))
  expect not may_edit_procession("cho", held_at_east(), it => it.stops.truncate(2))
}

test "finishing or reopening a procession leaves nobody held" {
  (was, now) = each((Phase.under_way, Phase.finished), (:finished, :under_way))
  var before = held_at_east()
  _ = before.processions.update("spring", row => { row.phase = was })
  expect not may_edit_procession("cho", before, it => { it.phase = now })
  expect may_release_and_set_phase(before, now)
}

fn may_release_and_set_phase(before: State, phase: Phase) -> Bool {
  is_allowed("cho", before, db => {
    _ = db.processions.update("spring", row => { row.phase = phase })
    _ = db.troupes.update("drums", row => { row.hold = none })
  })
}

test "no hold is issued in a finished procession" {
  var db = spring()
  _ = db.processions.update("spring", row => { row.phase = :finished })
  expect not may_edit_troupe("cho", db, it => { it.hold = hold_at_east })
}

test "a leftover hold at the last stop doesn't block anything" {
  var db = held_at_east()
  _ = db.processions.update("spring", row => row.stops.truncate(2))
  expect may_edit_procession("cho", db, it => { it.allowed_gap = 5 })
  expect may_release_and_set_phase(db, :finished)
  expect may_edit_troupe("ann", db, it => { it.progress.is_performing_rites = true })
  expect may_edit_troupe("cho", db, it => { it.hold = none })
}

test "every troupe is on its route" {
  expect may_edit_troupe("ann", spring(), it => { it.progress.position = :at(3) })
  expect not may_edit_troupe("ann", spring(), it => {
    it.progress.position = each(:left(3), :at(4))
  })
}
