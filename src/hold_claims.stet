// What the claims about holds share. None of it uses the code in spacing.stet, which they check.
import ./model { Progress }
import ./state { State }
import ./validity { is_at_or_heading_for }

// ## Who can wait

// A troupe can wait at the stop that it's at or heading for, unless it has withdrawn, is performing
// rites, or has only the last stop left.
pub spec fn can_wait_at(
  stop: Int,
  progress: Progress,
  is_withdrawn: Bool,
  stop_count: Int,
) -> Bool {
  not is_withdrawn
    and not progress.is_performing_rites
    and is_at_or_heading_for(progress.position, stop)
    and stop < stop_count - 1
}

// ## Leftover holds
//
// Earlier versions could save three kinds of hold that today's never would:
// - One at the last stop. It stays until it ends as any hold does.
// - One that a previous marshal acknowledged. It stays acknowledged until it ends, or the marshal
//   changes again.
// - One in a finished procession. The board leaves it out, and reopening ends it.
//
// An invariant against any of them would keep the server from starting on that data. So each is a
// rule about a change, in rules.stet, which refuses a new one.

// No troupe ends up held at its route's last stop, unless that's a leftover hold.
pub spec fn holds_nobody_at_the_end(before: State, after: State) -> Bool {
  every id: Text {
    if is_held_at_the_end(after, id) { is_held_at_the_end(before, id) }
  }
}

spec fn is_held_at_the_end(db: State, id: Text) -> Bool {
  db.troupes.row(id) is some(troupe)
    and troupe.hold is some(hold)
    and db.processions.row(troupe.procession_id) is some(procession)
    and hold.stop >= procession.stops.size - 1
}

// Nobody is held in a procession that has been finished or reopened. One that stays finished can
// only have a leftover hold.
pub spec fn holds_nobody_past_the_finish(before: State, after: State) -> Bool {
  every id: Text {
    if after.troupes.row(id) is some(troupe) and troupe.hold is some(hold) {
      was_finished = before.processions.row(troupe.procession_id)?.phase == :finished
      is_finished = after.processions.row(troupe.procession_id)?.phase == :finished
      was_finished == is_finished and if is_finished { before.troupes.row(id)?.hold == hold }
    }
  }
}
