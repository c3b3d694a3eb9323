// The tests that `State.rules` makes of each change. They share no logic with the mutations, so a
// slip in one of those can't also loosen its rule.
import server/saved_state { Tx }
import ./model { Troupe }
import ./roles { Role }
import ./state { State }

fn is_by_coordinator(tx: Tx) -> Bool { tx.role >= Role.coordinator.rank() }

// ## Accounts

pub fn names_are_own(before: State, after: State, tx: Tx) -> Bool {
  is_by_coordinator(tx) or after.names.all_changes(before.names, (id, _, _) => id == tx.user_id)
}

// ## Planning

pub fn only_coordinators_plan(before: State, after: State, tx: Tx) -> Bool {
  same_processions = after.processions.all_changes(before.processions, (_, _, _) => false)
  same_troupes = after.troupes.all_changes(before.troupes, (_, old_troupe, new_troupe) => {
    old_troupe is some(was) and new_troupe is some(now) and has_same_plan(was, now)
  })

  is_by_coordinator(tx) or (same_processions and same_troupes)
}

fn has_same_plan(was: Troupe, now: Troupe) -> Bool {
  was.procession_id == now.procession_id
    and was.name == now.name
    and was.kind == now.kind
    and was.marshal_id == now.marshal_id
}
