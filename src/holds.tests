import tasks
import server/scenarios
import ./everyone
import ./festival { planned, under_way }
import ./main { play }
import ./people { invited }
import ./shuffles { orders }
import ./reports
import ./troupes

test "a troupe is only held at the stop that it's at or heading for" with scenarios {
  play(() => {
    spring = under_way()
    expect spring.hold_at(spring.drums, "Gate") fails e and e.kind is :invalid
    spring.leave(spring.drums, "East")
    expect spring.hold_at(spring.drums, "East") fails e
      and e.message == "Drums can't wait at East from where it is now."
    _ = spring.hold_at(spring.drums, "South")
    spring.arrive(spring.drums, "South")
    spring.mark_rites(spring.drums, true)
    expect spring.hold_on(spring.drums)?.stop == 2
    spring.admin.send(Server.troupes.set_withdrawn(spring.drums.id, true))
    expect spring.hold_on(spring.drums) is none
  })
}

test "before the start, a troupe can withdraw and rejoin, but nobody can be held" with scenarios {
  play(() => {
    spring = planned()
    for is_withdrawn in [true, false] {
      spring.admin.send(Server.troupes.set_withdrawn(spring.drums.id, is_withdrawn))
      expect spring.planned_troupe("Drums").is_withdrawn == is_withdrawn
    }

    expect spring.hold_at(spring.drums, "Gate") fails e
      and e.message == "Drums can't wait at Gate from where it is now."
    expect spring.admin.send(Server.everyone.hold(spring.id, "")) fails e
      and e.message == "This procession hasn't started yet."
  })
}

test "an old suggestion is refused once rites have begun or the gap has closed" with scenarios {
  play(() => {
    spring = under_way()
    spring.arrive(spring.drums, "South")
    accepting = Server.holds.accept_suggestion(spring.drums.id, spring.stop_id("South"))
    spring.mark_rites(spring.drums, true)
    expect spring.admin.send(accepting) fails e and e.message.contains("no longer suggested")
    expect spring.hold_at(spring.drums, "South") fails e and e.message.contains("performing rites")
    spring.mark_rites(spring.drums, false)
    spring.arrive(spring.lions, "East")
    expect spring.admin.send(accepting) fails e and e.message.contains("no longer suggested")
  })
}

test "a held troupe only moves on if its marshal knows of the hold" with scenarios {
  play(() => {
    spring = under_way()
    spring.arrive(spring.drums, "South")
    hold_id = spring.hold_at(spring.drums, "South")
    expect spring.leave(spring.drums, "South") fails e
      and e.message == "The coordinator has asked Drums to wait at South, so that wasn't saved."
    expect spring.arrive(spring.drums, "North") fails e and e.message.contains("to wait at South")
    leaving = Server.reports.check_in(spring.drums.id, :left(spring.stop_id("South")), hold_id)
    spring.drums.marshal.send(leaving)
    expect spring.hold_on(spring.drums) is none
      and spring.progress(spring.drums).position == :left(2)
  })
}

test "a late release or acknowledgment doesn't touch a newer hold" with scenarios {
  play(() => {
    spring = under_way()
    spring.arrive(spring.drums, "South")
    first = spring.hold_at(spring.drums, "South")
    spring.admin.send(Server.holds.release(spring.drums.id, first))
    _ = spring.hold_at(spring.drums, "South")
    expect spring.admin.send(Server.holds.release(spring.drums.id, first)) fails e
      and e.message == "That hold on Drums has already ended."
    expect spring.drums.marshal.send(Server.holds.acknowledge(spring.drums.id, first)) fails e
      and e.message.contains("already ended")
  })
}

test "marshals and hosts can't hold or release, or acknowledge another's hold" with scenarios {
  play(() => {
    spring = under_way()
    (drums, south) = (spring.drums.id, spring.stop_id("South"))
    spring.arrive(spring.drums, "South")
    hold_id = spring.hold_at(spring.drums, "South")
    for call in [
      Server.holds.issue(drums, south, ""),
      Server.holds.accept_suggestion(drums, south),
      Server.holds.release(drums, hold_id),
    ] {
      expect spring.drums.marshal.send(call) fails e and e.kind is :forbidden
      expect spring.host.send(call) fails e and e.kind is :forbidden
    }

    expect spring.lions.marshal.send(Server.holds.acknowledge(drums, hold_id)) fails e
      and e.kind is :forbidden
  })
}

test "if two coordinators hold a troupe just as it leaves, exactly one of the three succeeds"
    with scenarios {
  order = each(orders(3))
  play(() => {
    (spring, (deputy, _)) = (under_way(), invited("di", :coordinator))
    spring.arrive(spring.drums, "South")
    holding = Server.holds.issue(spring.drums.id, spring.stop_id("South"), "")
    leaving = spring.drums.check_in(:left(spring.stop_id("South")))
    sent = [(spring.admin, holding), (deputy, holding), (spring.drums.marshal, leaving)]
    simulate(only: [], () => {
      replies = tasks.map_index(3, i => sent[order[i]].0.post_call(sent[order[i]].1))
      expect replies.count(reply => reply.status() == 200) == 1
      is_held = spring.hold_on(spring.drums) is not none
      expect is_held == (spring.progress(spring.drums).position == :at(2))
    })
  })
}

test "a marshal who takes over a held troupe has yet to acknowledge the hold" with scenarios {
  play(() => {
    spring = under_way()
    spring.arrive(spring.drums, "South")
    hold_id = spring.hold_at(spring.drums, "South")
    acknowledging = Server.holds.acknowledge(spring.drums.id, hold_id)
    spring.drums.marshal.send(acknowledging)

    spring.change_troupe("Drums", it => { it.name = "Great Drums" })
    expect spring.hold_on(spring.drums)?.is_acknowledged == true

    successor = each(some(spring.lions.marshal_id), none)
    spring.change_troupe("Great Drums", it => { it.marshal_id = successor })
    expect spring.hold_on(spring.drums) is some(hold)
      and hold.id == hold_id
      and not hold.is_acknowledged
  })
}
