// The rules that every change to the saved data has to follow, whichever mutation makes it. If one
// is broken, nothing is saved. Each `proved require` has `stet prove` show that no mutation tries.
part of state

fn is_by_coordinator(tx: Tx) -> Bool { tx.role >= Role.coordinator.rank() }

fn keep_account_rules(before: State, after: State, edit tx: Tx) {
  only_own_name = after.names.all_changes(before.names, (id, _, _) => id == tx.user_id)
  tx.guard_rule(
    "only a coordinator can set someone else's name",
    only_own_name or is_by_coordinator(tx),
  )
}

fn keep_planning_rules(before: State, after: State, edit tx: Tx) {
  is_unchanged = after.processions.all_changes(before.processions, (_, _, _) => false)
  kept_plans = tx.keeps_rule(
    "only a coordinator can change a procession",
    is_unchanged or is_by_coordinator(tx),
  )
  proved require kept_plans
}
