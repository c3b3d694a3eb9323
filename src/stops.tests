import server/scenarios
import ./account { signed_in }
import ./festival { edited, route_names, settings, under_way }
import ./holds
import ./main { play }
import ./people
import ./processions

test "a coordinator adds, moves, renames and removes stops" with scenarios {
  play(() => {
    admin = signed_in("admin")
    id = admin.send(Server.processions.create(settings("Spring")))
    east = admin.send(Server.stops.add(id, StopDetails { name: "East" }))
    _ = admin.send(Server.stops.add(id, StopDetails { name: "South" }))
    west = admin.send(Server.stops.add(id, StopDetails { name: "West" }))
    admin.send(Server.stops.move(id, east, west))
    expect route_names(admin, id) == ["South", "East", "West"]

    as_it_was = copy admin.send(Server.stops.list(id))[1]
    renaming = edited(as_it_was.details, it => { it.name = "North" })
    _ = admin.send(Server.stops.update(id, east, renaming))
    expect admin.send(Server.stops.remove(id, Seen.of(as_it_was))) fails e
      and e.code == "changed_elsewhere"
    admin.send(Server.stops.remove(id, Seen.of(admin.send(Server.stops.list(id))[0])))
    expect route_names(admin, id) == ["North", "West"]
  })
}

test "a host has to have an account, and is dropped if their invitation is" with scenarios {
  play(() => {
    admin = signed_in("admin")
    id = admin.send(Server.processions.create(settings("Spring")))
    admin.send(Server.people.invite("Hui", "hui@example.com", :member))
    host_id = copy admin.send(Server.people.list()).filter(person => person.is_invited)[0].id
    adding = Server.stops.add(id, StopDetails { name: "East", host_id })
    _ = admin.send(adding)
    admin.send(Server.people.withdraw(host_id))
    expect admin.send(Server.stops.list(id))[0].details.host_id is none
    expect admin.send(adding) fails e and e.message == "That person no longer has an account."
  })
}

test "a route has at most 100 stops" with scenarios {
  play(() => {
    admin = signed_in("admin")
    id = admin.send(Server.processions.create(settings("Spring")))
    adding = Server.stops.add(id, StopDetails { name: "A temple" })
    for _ in 0..100 { _ = admin.send(adding) }
    expect admin.send(adding) fails e and e.message == "A route can have at most 100 stops."
  })
}

test "on the day, only the route ahead of the foremost troupe can change" with scenarios {
  play(() => {
    spring = under_way()
    (admin, id) = (spring.admin, spring.id)
    spring.leave(spring.lions, "East")
    route = admin.send(Server.stops.list(id))
    expect admin.send(Server.stops.remove(id, Seen.of(route[2]))) fails e
      and e.message.starts_with("A troupe has reached South or is on its way there")
    expect admin.send(Server.stops.move(id, route[4].id, route[0].id)) fails e
      and e.kind is :invalid
    admin.send(Server.stops.remove(id, Seen.of(route[3])))
    expect route_names(admin, id) == ["Gate", "East", "South", "North", "Home"]
    expect spring.lions.marshal.send(spring.lions.check_in(:arrived(route[3].id))) fails e
      and e.message == "That stop is no longer on the route."
  })
}

test "the route can't be cut short so that a troupe is held at its end" with scenarios {
  is_on_the_road = each(false, true)
  play(() => {
    spring = under_way()
    (admin, id) = (spring.admin, spring.id)
    if is_on_the_road {
      spring.leave(spring.drums, "West")
    } else {
      spring.arrive(spring.drums, "North")
    }

    hold_id = spring.hold_at(spring.drums, "North")
    removing_home = Server.stops.remove(id, Seen.of(admin.send(Server.stops.list(id))[5]))
    expect admin.send(removing_home) fails e
      and e.message
        == "Drums is being held at North, so the route can't end there. Release it first."
    expect spring.hold_on(spring.drums)?.id == hold_id

    admin.send(Server.holds.release(spring.drums.id, hold_id))
    admin.send(removing_home)
    expect route_names(admin, id) == ["Gate", "East", "South", "West", "North"]
  })
}

test "a hold doesn't keep the stops beyond it from changing" with scenarios {
  play(() => {
    spring = under_way()
    (admin, id) = (spring.admin, spring.id)
    spring.arrive(spring.drums, "West")
    _ = spring.hold_at(spring.drums, "West")
    admin.send(Server.stops.move(id, spring.stop_id("North"), none))
    admin.send(Server.stops.remove(id, Seen.of(admin.send(Server.stops.list(id))[5])))
    expect route_names(admin, id) == ["Gate", "East", "South", "West", "Home"]
    expect spring.hold_on(spring.drums)?.stop == 3
  })
}
