import calls { Seen }
import server/scenarios { kill, start }
import ./account { joined }
import ./board
import ./festival { Festival, Marcher, gathered, log_lines, set_clock }
import ./main { play }
import ./rehearsal
import ./troupes
import ./processions

fn log_of(spring: Festival, troupe: Marcher) -> List<Visit> {
  spring.host.send(Server.logs.of_troupe(spring.id, troupe.id))
}

test "a log has just the check-ins that moved its troupe, and outlasts all but a deletion"
    with scenarios {
  play(() => {
    spring = gathered()
    (admin, drums) = (spring.admin, spring.drums)
    spring.skip_to_south()
    logged = log_of(spring, drums)
    expect log_lines(logged) == ["Gate 08:30-09:00", "South 09:40-"] and logged.size == 6

    spring.change_troupe("Drums", it => { it.marshal_id = spring.lions.marshal_id })
    expect log_of(spring, drums) == logged
    admin.send(Server.troupes.set_withdrawn(drums.id, true))
    expect log_of(spring, drums) == logged
    spring.set_phase(:finished)
    expect log_of(spring, drums) == logged
    kill()
    start([])
    expect log_of(spring, drums) == logged

    at_gate = spring.chair.marshal.send(Server.logs.at_stop(spring.id, spring.stop_id("Gate")))
    expect log_lines(at_gate) == ["Drums 08:30-09:00", "Lions 08:30-", "Chair 08:30-"]
    admin.send(Server.processions.delete(Seen.of(spring.summary())))
    expect admin.send(Server.logs.of_troupe(spring.id, drums.id)) fails e and e.kind is :not_found
  })
}

test "a departure is logged without the arrival that was skipped" with scenarios {
  play(() => {
    spring = gathered()
    set_clock("09:20")
    spring.leave(spring.lions, "East")
    expect log_lines(log_of(spring, spring.lions)) == ["Gate 08:30-", "East -09:20"]
  })
}

test "a stranger who asks for the log can't tell that the procession exists" with scenarios {
  play(() => {
    (spring, stranger) = (gathered(), joined("mal"))
    for (real, made_up) in [
      (Server.logs.of_troupe(spring.id, spring.drums.id), Server.logs.of_troupe("none", "none")),
      (Server.logs.at_stop(spring.id, spring.stop_id("Gate")), Server.logs.at_stop("none", "none")),
    ] {
      expect stranger.send(real) fails e and e.kind is :not_found
      expect stranger.post_call(real).body == stranger.post_call(made_up).body
    }
  })
}

test "a rehearsal's log is blank, and can't be read through another procession" with scenarios {
  play(() => {
    spring = gathered()
    id = spring.admin.send(Server.rehearsal.create())
    shown = spring.admin.send(Server.board.get(id))
    visits = spring.admin.send(Server.logs.of_troupe(id, shown.troupes[0].id))
    expect visits.size == 9 and log_lines(visits) == []
    expect spring.host.send(Server.logs.of_troupe(spring.id, shown.troupes[0].id)) == []
    expect spring.host.send(Server.logs.at_stop(spring.id, shown.stops[0].id)) == []
  })
}
