import tasks
import server/scenarios { anonymous, kill, start, wait }
import ./account { joined }
import ./festival { planned, under_way }
import ./main { play }
import ./shuffles { orders }

test "a troupe goes forward, may skip ahead, and never goes back" with scenarios {
  play(() => {
    spring = under_way()
    spring.arrive(spring.drums, "Gate")
    spring.leave(spring.drums, "South")
    spring.leave(spring.drums, "South")
    kill()
    start([])
    expect spring.arrive(spring.drums, "South") fails e
      and e.message == "Drums has already been reported farther along, so that wasn't saved."
    expect spring.leave(spring.drums, "Gate") fails e and e.message.contains("farther along")
    expect spring.leave(spring.drums, "Home") fails e
      and e.message == "The route ends at that stop."
    expect spring.progress(spring.drums).position == :left(2)
  })
}

test "nobody but its own marshal reports for a troupe" with scenarios {
  play(() => {
    spring = under_way()
    spring.arrive(spring.drums, "Gate")
    call = each(
      spring.drums.check_in(:arrived(spring.stop_id("East"))),
      Server.reports.mark_rites(spring.drums.id, Seen.of(spring.progress(spring.drums)), true),
    )
    for other in [spring.lions.marshal, spring.host, spring.admin] {
      expect other.send(call) fails e
        and e.message == "Only the marshal of Drums can report for it."
    }

    expect joined("mal").send(call) fails e and e.kind is :not_found
    expect anonymous().send(call) fails e and e.kind is :signed_out
  })
}

test "troupes report only while the procession is under way, even days after its date"
    with scenarios {
  play(() => {
    spring = planned()
    expect spring.arrive(spring.drums, "Gate") fails e and e.message.contains("hasn't started")
    wait(48h)
    spring.set_phase(:under_way)
    spring.arrive(spring.drums, "Gate")
    spring.set_phase(:finished)
    expect spring.leave(spring.drums, "Gate") fails e and e.message.contains("has finished")
  })
}

test "rites end when the troupe moves on, and an old screen can't end later ones" with scenarios {
  play(() => {
    spring = under_way()
    expect spring.mark_rites(spring.drums, true) fails e
      and e.message == "Check in at a stop first."
    spring.arrive(spring.drums, "Gate")
    spring.mark_rites(spring.drums, true)
    late = Server.reports.mark_rites(spring.drums.id, Seen.of(spring.progress(spring.drums)), false)
    spring.arrive(spring.drums, "East")
    expect not spring.progress(spring.drums).is_performing_rites
    spring.mark_rites(spring.drums, true)
    expect spring.drums.marshal.send(late) fails e and e.message.contains("a newer report")
    expect spring.progress(spring.drums).is_performing_rites
  })
}

test "of check-ins that race each other, the farthest stands" with scenarios {
  order = each(orders(4))
  play(() => {
    spring = under_way()
    sent = ["East", "West", "Gate", "South"].map(
      name => spring.drums.check_in(:arrived(spring.stop_id(name)))
    )
    simulate(only: [], () => {
      _ = tasks.map_index(sent.size, i => spring.drums.marshal.post_call(sent[order[i]]))
      expect spring.progress(spring.drums).position == :at(3)
    })
  })
}
