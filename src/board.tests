import server/scenarios
import ./account { joined }
import ./festival { Festival, under_way }
import ./main { play }
import ./troupes

fn waits(spring: Festival) -> List<Int?> {
  spring.host.send(Server.board.get(spring.id)).troupes.map(troupe => troupe.gap?.wait_at)
}

test "suggestions follow the check-ins, the rites and the allowed gap" with scenarios {
  play(() => {
    spring = under_way()
    spring.arrive(spring.drums, "North")
    spring.leave(spring.lions, "East")
    expect waits(spring) == [some(4), some(2), none]

    spring.change_settings(it => { it.allowed_gap = 2 })
    expect waits(spring) == [some(4), none, none]
    spring.mark_rites(spring.drums, true)
    expect waits(spring).all(wait => wait is none)
    spring.mark_rites(spring.drums, false)
    spring.set_phase(:finished)
    expect waits(spring).all(wait => wait is none)
  })
}

test "a troupe that has withdrawn isn't waited for, and can't report until it rejoins"
    with scenarios {
  play(() => {
    spring = under_way()
    spring.arrive(spring.drums, "South")
    spring.arrive(spring.chair, "East")
    spring.admin.send(Server.troupes.set_withdrawn(spring.lions.id, true))
    expect waits(spring).all(wait => wait is none)
    expect spring.arrive(spring.lions, "Gate") fails e and e.message == "Lions has been withdrawn."
    spring.admin.send(Server.troupes.set_withdrawn(spring.lions.id, false))
    spring.arrive(spring.lions, "Gate")
    expect waits(spring) == [some(2), none, none]
  })
}

test "a stranger can't open the board" with scenarios {
  play(() => {
    spring = under_way()
    expect joined("mal").send(Server.board.get(spring.id)) fails e and e.kind is :not_found
  })
}
