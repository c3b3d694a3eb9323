// Proves that someone who has no part in a procession can't tell that it exists. Nothing calls this
// code. It covers each export that reads a procession or a troupe and doesn't take `Staff`, apart
// from `processions.list`, which has its own claims. Add any new one here.
import calls { CallError, Seen }
import error
import server/backend { Tx, User }
import ./access { has_part_in }
import ./board
import ./holds
import ./logs
import ./model { Progress }
import ./reports { CheckIn }
import ./state { State }
import ./validity { is_valid }

type Outcome<T> = replied(T) | refused(CallError) | failed(error.Error)

fn outcome<T>(call: fn() -> T fails CallError | error.Error) -> Outcome<T> {
  reply = call() catch failure {
    return match failure {
      CallError(refusal) => :refused(refusal)
      error.Error(fault) => :failed(fault)
    }
  }

  :replied(reply)
}

// Asking for its board gets the very same refusal as on a server that has no processions.
pub fn board_hides_procession(db: State, user: User, id: Text) -> ProofOnly<Bool> fails nothing {
  claim if is_valid(db) and not has_part_in(db, user, id) { result }

  actual = outcome(() => board.get(user, db, id))
  if_absent = outcome(() => board.get(user, State {}, id))
  proof_only(identical(actual, if_absent))
}

// So does asking for its log, by troupe or by stop.
pub fn logs_hide_procession(db: State, user: User, id: Text, part_id: Text) -> ProofOnly<Bool>
    fails nothing {
  claim if is_valid(db) and not has_part_in(db, user, id) { result }

  actual = (
    outcome(() => logs.of_troupe(user, db, id, part_id)),
    outcome(() => logs.at_stop(user, db, id, part_id)),
  )
  if_absent = (
    outcome(() => logs.of_troupe(user, State {}, id, part_id)),
    outcome(() => logs.at_stop(user, State {}, id, part_id)),
  )
  proof_only(identical(actual, if_absent))
}

pub type Report =
  | check_in(CheckIn, despite_hold: Text?)
  | mark_rites(Seen<Progress>, is_performing: Bool)
  | acknowledge(hold_id: Text)

fn send(user: User, edit db: State, edit tx: Tx, troupe_id: Text, report: Report) {
  match report {
    :check_in(place, despite_hold) =>
      reports.check_in(user, edit db, edit tx, troupe_id, place, despite_hold)
    :mark_rites(seen, is_performing) =>
      reports.mark_rites(user, edit db, edit tx, troupe_id, seen, is_performing)
    :acknowledge(hold_id) => holds.acknowledge(user, edit db, troupe_id, hold_id)
  }
}

// So does any report for one of its troupes.
pub fn reports_hide_procession(
  edit db: State,
  edit tx: Tx,
  user: User,
  troupe_id: Text,
  report: Report,
) -> ProofOnly<Bool> fails nothing {
  claim if is_valid(old db)
      and (old db).troupes.row(troupe_id) is some(troupe)
      and not has_part_in(old db, user, troupe.procession_id) {
    result
  }

  var empty = State {}
  actual = outcome(() => send(user, edit db, edit tx, troupe_id, report))

  // allow(lost-edit): only the reply matters.
  if_absent = outcome(() => send(user, edit empty, edit tx, troupe_id, report))
  proof_only(identical(actual, if_absent))
}

// A board that they may see depends only on that procession's rows, and on people's names.
pub fn board_ignores_other_processions(
  db: State,
  other: State,
  user: User,
  id: Text,
) -> ProofOnly<Bool> fails nothing {
  claim if is_valid(db) and have_same_procession(db, other, id) { result }

  first = outcome(() => board.get(user, db, id))
  second = outcome(() => board.get(user, other, id))
  proof_only(identical(first, second))
}

spec fn have_same_procession(db: State, other: State, id: Text) -> Bool {
  identical(db.names, other.names)
    and identical(db.processions.row(id), other.processions.row(id))
    and every troupe_id: Text {
      if db.troupes.row(troupe_id)?.procession_id == id {
        identical(db.troupes.row(troupe_id), other.troupes.row(troupe_id))
      }
    }
}
