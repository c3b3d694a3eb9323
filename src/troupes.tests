import server/scenarios
import ./festival { followers_at_gate, planned, route_names, settings }
import ./main { play }
import ./processions
import ./stops { StopDetails }

test "a coordinator sets the marching order, and removes a troupe" with scenarios {
  play(() => {
    spring = planned()
    spring.admin.send(Server.troupes.move(spring.drums.id, none))
    expect spring.lineup_names() == ["Lions", "Chair", "Drums"]
    spring.admin.send(Server.troupes.remove(Seen.of(spring.planned_troupe("Lions"))))
    expect spring.lineup_names() == ["Chair", "Drums"]
    expect spring.admin.send(Server.troupes.move(spring.drums.id, spring.lions.id)) fails e
      and e.kind is :not_found
  })
}

test "a troupe and a stop that are added on the day are each listed once" with scenarios {
  play(() => {
    spring = followers_at_gate()
    _ = spring.admin.send(Server.troupes.add(spring.id, TroupeDetails { name: "Flags" }))
    _ = spring.admin.send(Server.stops.add(spring.id, StopDetails { name: "Gate" }))
    expect spring.lineup_names() == ["Drums", "Lions", "Chair", "Flags"]
    expect route_names(spring.admin, spring.id)
      == ["Gate", "East", "South", "West", "North", "Home", "Gate"]
    shown = spring.saved_board()
    expect shown.troupes.map(troupe => troupe.gap?.follower) == [some(1), some(2), some(3), none]
    expect Set.of(shown.stops.map(stop => stop.id)).size == 7
  })
}

test "marshals and hosts see only the processions that they still have a part in" with scenarios {
  play(() => {
    spring = planned()
    _ = spring.admin.send(Server.processions.create(settings("Autumn")))
    for person in [spring.host, spring.drums.marshal] {
      expect person.send(Server.processions.list()).map(summary => summary.id) == [spring.id]
    }

    spring.change_troupe("Drums", it => { it.marshal_id = spring.lions.marshal_id })
    expect spring.drums.marshal.send(Server.processions.list()).is_empty()
  })
}

test "a procession has at most 100 troupes" with scenarios {
  play(() => {
    spring = planned()
    adding = Server.troupes.add(spring.id, TroupeDetails { name: "A troupe" })
    for _ in 0..97 { _ = spring.admin.send(adding) }
    expect spring.admin.send(adding) fails e and e.message.contains("at most 100 troupes")
  })
}
