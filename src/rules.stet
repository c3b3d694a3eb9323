// The rules that every change to the saved data has to follow, whichever mutation makes it. If one
// is broken, nothing is saved. Each `proved require` has `stet prove` show that no mutation tries.
part of state

fn is_by_coordinator(tx: Tx) -> Bool { tx.role >= Role.coordinator.rank() }

fn keep_account_rules(before: State, after: State, edit tx: Tx) {
  only_own_name = after.names.all_changes(before.names, (id, _, _) => id == tx.user_id)
  tx.guard_rule(
    "only a coordinator can set someone else's name",
    only_own_name or is_by_coordinator(tx),
  )
}

fn keep_planning_rules(before: State, after: State, edit tx: Tx) {
  is_unchanged = after.processions.all_changes(before.processions, (_, _, _) => false)
  kept_plans = tx.keeps_rule(
    "only a coordinator can change a procession",
    is_unchanged or is_by_coordinator(tx),
  )
  proved require kept_plans
}

fn keep_lineup_rules(before: State, after: State, edit tx: Tx) {
  is_as_planned = after.troupes.all_changes(before.troupes, (_, old_troupe, new_troupe) => {
    old_troupe is some(was) and new_troupe is some(now) and has_same_plan(was, now)
  })

  kept_lineup = tx.keeps_rule(
    "only a coordinator can add, edit or remove a troupe",
    is_as_planned or is_by_coordinator(tx),
  )
  proved require kept_lineup
}

fn has_same_plan(was: Troupe, now: Troupe) -> Bool {
  was.procession_id == now.procession_id
    and was.name == now.name
    and was.kind == now.kind
    and was.marshal_id == now.marshal_id
}
