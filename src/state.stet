// What the server saves. Rows are held in memory, and each change is synced to a log on disk before
// the reply is sent. access.stet says who may see them.
import server/members
import server/saved_state { Tx }
import server/store
import ./hold_claims
import ./model { Procession, Troupe }
import ./roles { Role }
import ./rules
import ./validity { is_valid }

// A form shows the message that follows each `where`.
pub type UserName = Text
  where not it.is_blank() and it.char_count() <= 100, "Enter a name of up to 100 characters."

pub data TroupeIndexes { procession: store.Index<Text> }

pub TroupeIndexes is store.Indexes<Text, Troupe> {
  fn add_keys(edit self, _id: Text, troupe: Troupe) { @procession.add(troupe.procession_id) }
}

pub type State {
  // By user id. Show these to others, and not email addresses.
  pub names: store.Table<Text, UserName> = store.Table(),
  pub processions: store.Table<Text, Procession> = store.Table(),                         // by id
  pub troupes: store.Table<Text, Troupe, store.InMemory, TroupeIndexes> = store.Table(),  // by id
}

pub State is store.Tables

// A procession's troupes, in the order of its lineup.
pub fn State.line_of(self, procession: Procession) -> List<Troupe> {
  claim result.size == procession.lineup.size
  claim every place, id in procession.lineup { identical(@troupes.row(id), some(result[place])) }

  procession.lineup.map(id => @troupes.get(id) else panic("a lineup's troupes exist"))
}

pub const database = saved_state.Database<State>.new()

// Users sign in with an email address that they've shown is theirs. Their session is in a cookie.
pub const store_options: saved_state.Options = saved_state.Options {
  members: members.Options {
    token_transport: :cookie,
    names: :confirmed_emails,
    // So that an admin who leaves can be removed by another. Any admin can then demote or disable
    // the rest.
    top_role: Role.admin.rank(),
  },
}

pub State is saved_state.Stored {
  keeps_members = true
  keeps_jobs = true
  staff_role = Role.coordinator.rank()  // The lowest rank for an export that takes `Staff`.

  fn invariants(before: State, after: State, edit checks: saved_state.Checks) {
    lineups_agree = rules.lineups_agree(before, after)
    checks.guard_rule("a lineup has just its procession's troupes", lineups_agree)

    are_listed_once = rules.each_is_listed_once(before, after)
    checks.guard_rule("no troupe or stop is listed twice", are_listed_once)

    are_on_route = rules.troupes_are_on_route(before, after)
    checks.guard_rule("every troupe is on its route", are_on_route)

    are_at_holds = rules.held_troupes_are_at_their_holds(before, after)
    checks.guard_rule(
      "a held troupe is marching, and is at the hold's stop or heading there",
      are_at_holds,
    )

    are_behind = rules.logs_are_behind_troupes(before, after)
    checks.guard_rule("a log only has places that its troupe has got to", are_behind)

    // The guards above are enough, so a server that starts has valid rows.
    proved require if checks.have_passed() {
      lineups_agree and are_on_route and are_at_holds and are_behind
    }

    proved require if is_valid(before) and checks.have_passed() { is_valid(after) }
  }

  // This runs after every change, whichever mutation made it. If a rule is broken, nothing is
  // saved. Each `proved require` has `stet prove` show that no mutation breaks that rule.
  fn rules(before: State, after: State, edit tx: Tx) {
    // A new table won't compile until it's listed here, as a reminder to give it a rule.
    State { names: _, processions: _, troupes: _ } = after

    kept_names = tx.keeps_rule(
      "only a coordinator can set someone else's name",
      rules.names_are_own(before, after, tx),
    )
    proved require kept_names

    kept_plans = tx.keeps_rule(
      "only a coordinator can change the plan",
      rules.only_coordinators_plan(before, after, tx),
    )
    proved require kept_plans

    kept_phases = tx.keeps_rule(
      "a procession that's under way isn't deleted, and none goes back to planning",
      rules.phases_go_in_order(before, after),
    )
    proved require kept_phases

    kept_processions = tx.keeps_rule(
      "a troupe stays in its procession",
      rules.troupes_stay_in_their_procession(before, after),
    )
    proved require kept_processions

    tx.guard_rule(
      "the route that has been walked never changes",
      rules.walked_route_is_fixed(before, after),
    )

    kept_reports = tx.keeps_rule(
      "only its marshal reports for a troupe, while its procession is under way",
      rules.only_marshals_report(before, after, tx),
    )
    proved require kept_reports

    kept_forward =
      tx.keeps_rule("a troupe never moves backward", rules.nobody_moves_backward(before, after))
    proved require kept_forward

    kept_rites = tx.keeps_rule(
      "arriving at the stop that a troupe was heading for never ends its rites",
      rules.rites_outlast_arrival(before, after),
    )
    proved require kept_rites

    keeps_logs = rules.logs_only_gain_moves(before, after, tx)
    tx.guard_rule("a logged time is never changed, invented or lost", keeps_logs)

    kept_holds = tx.keeps_rule(
      "only a coordinator issues or releases a hold",
      rules.only_coordinators_hold(before, after, tx),
    )
    proved require kept_holds

    kept_acknowledgments = tx.keeps_rule(
      "a hold is only shown as acknowledged if the troupe's present marshal did that",
      rules.only_marshals_acknowledge(before, after, tx),
    )
    proved require kept_acknowledgments

    kept_new_holds = tx.keeps_rule(
      "no hold is issued during rites",
      rules.no_hold_begins_during_rites(before, after),
    )
    proved require kept_new_holds

    tx.guard_rule(
      "finishing or reopening a procession leaves nobody held",
      rules.holds_end_at_the_finish(before, after),
    )

    tx.guard_rule("nobody is held at the last stop", rules.nobody_is_held_at_the_end(before, after))

    // These rest on the rows being valid. Only a test that breaks a rule on purpose skips them.
    if not tx.skips_proof {
      proved require if is_valid(before) { is_valid(after) }
      proved require if is_valid(before) { validity.keeps_walked_routes(before, after) }
      proved require if is_valid(before) { hold_claims.holds_nobody_at_the_end(before, after) }
      proved require if is_valid(before) { hold_claims.holds_nobody_past_the_finish(before, after) }
      proved require if is_valid(before) { keeps_logs }
    }
  }
}
