import calls { Edit, Seen }
import time
import server/scenarios { kill, start }
import ../share/taiwan
import ./account { joined }
import ./board
import ./festival { Festival, Marcher }
import ./main { play }
import ./rehearsal
import ./timetable { gathered, set_clock }
import ./troupes { TroupeDetails }
import ./processions

fn clock(at: Moment?) -> Text {
  at.map(it => taiwan.clock_text(it, time.Date { year: 2027, month: 3, day: 1 })) else ""
}

// A line such as "Gate 08:30-09:00" for each visit that isn't blank.
pub fn lines(visits: [Visit]) -> List<Text> {
  visits
    .filter(visit => visit.arrived is not none or visit.left is not none)
    .map(visit => "{visit.name} {clock(visit.arrived)}-{clock(visit.left)}")
}

fn log_of(spring: Festival, troupe: Marcher) -> List<Visit> {
  spring.host.send(Server.logs.of_troupe(spring.id, troupe.id))
}

// Drums leaves Gate at 09:00, skips to South at 09:40 and marks rites, among reports that don't
// move it.
pub fn skip_to_south(spring: Festival) {
  set_clock("09:00")
  spring.leave(spring.drums, "Gate")
  set_clock("09:03")
  spring.leave(spring.drums, "Gate")
  set_clock("09:40")
  spring.arrive(spring.drums, "South")
  expect spring.arrive(spring.drums, "East") fails e and e.kind is :invalid
  set_clock("09:44")
  spring.mark_rites(spring.drums, true)
}

test "a log has just the check-ins that moved its troupe, and outlasts all but a deletion"
    with scenarios {
  play(() => {
    spring = gathered()
    (admin, drums) = (spring.admin, spring.drums)
    skip_to_south(spring)
    logged = log_of(spring, drums)
    expect lines(logged) == ["Gate 08:30-09:00", "South 09:40-"] and logged.size == 6

    was = copy admin.send(Server.troupes.list(spring.id))[0].details
    handing_over = Edit.of(was, TroupeDetails { ..was, marshal_id: spring.lions.marshal_id })
    _ = admin.send(Server.troupes.update(drums.id, handing_over))
    expect log_of(spring, drums) == logged
    admin.send(Server.troupes.set_withdrawn(drums.id, true))
    expect log_of(spring, drums) == logged
    spring.set_phase(:finished)
    expect log_of(spring, drums) == logged
    kill()
    start([])
    expect log_of(spring, drums) == logged

    at_gate = spring.chair.marshal.send(Server.logs.at_stop(spring.id, spring.stop_id("Gate")))
    expect lines(at_gate) == ["Drums 08:30-09:00", "Lions 08:30-", "Chair 08:30-"]
    admin.send(Server.processions.delete(Seen.of(spring.summary())))
    expect admin.send(Server.logs.of_troupe(spring.id, drums.id)) fails e and e.kind is :not_found
  })
}

test "a departure is logged without the arrival that was skipped" with scenarios {
  play(() => {
    spring = gathered()
    set_clock("09:20")
    spring.leave(spring.lions, "East")
    expect lines(log_of(spring, spring.lions)) == ["Gate 08:30-", "East -09:20"]
  })
}

test "a stranger who asks for the log can't tell that the procession exists" with scenarios {
  play(() => {
    (spring, stranger) = (gathered(), joined("mal"))
    for (real, made_up) in [
      (Server.logs.of_troupe(spring.id, spring.drums.id), Server.logs.of_troupe("none", "none")),
      (Server.logs.at_stop(spring.id, spring.stop_id("Gate")), Server.logs.at_stop("none", "none")),
    ] {
      expect stranger.send(real) fails e and e.kind is :not_found
      expect stranger.post_call(real).body == stranger.post_call(made_up).body
    }
  })
}

test "a rehearsal's log is blank, and can't be read through another procession" with scenarios {
  play(() => {
    spring = gathered()
    id = spring.admin.send(Server.rehearsal.create())
    shown = spring.admin.send(Server.board.get(id))
    visits = spring.admin.send(Server.logs.of_troupe(id, shown.troupes[0].id))
    expect visits.size == 9 and lines(visits) == []
    expect spring.host.send(Server.logs.of_troupe(spring.id, shown.troupes[0].id)) == []
    expect spring.host.send(Server.logs.at_stop(spring.id, shown.stops[0].id)) == []
  })
}
