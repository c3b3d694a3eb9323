import test_tabs { css }
import server/scenarios { wait }
import ./festival { under_way }
import ./main { play }
import ./people { id_of }
import ./stops { StopDetails }
import ./troupes

test "a host sees who is here, who is next, and who has yet to pass" with scenarios, test_tabs {
  play(() => {
    spring = under_way()
    tab = spring.open(spring.host, :board)
    tab.click("My temple")
    expect tab.texts(css("h1")) == ["South"]
    expect tab.texts(css(".coming b")) == ["Drums", "Lions", "Chair"]

    // Chair has overtaken Lions, so it's the next to come.
    spring.arrive(spring.drums, "South")
    spring.leave(spring.lions, "Gate")
    spring.leave(spring.chair, "East")
    wait(5s)
    expect tab.texts(css(".here b")) == ["Drums"] and tab.texts(css(".next b")) == ["Chair"]
    expect tab.texts(css(".coming b")) == ["Chair", "Lions"]
    expect tab.texts(css(".coming .away")) == ["1 stop away", "2 stops away"]
    expect tab.is_visible("Yet to pass (2)") and tab.is_visible("Passed (0 of 3)")

    spring.leave(spring.drums, "South")
    spring.arrive(spring.chair, "North")
    spring.admin.send(Server.troupes.set_withdrawn(spring.lions.id, true))
    wait(5s)
    expect tab.texts(css(".passed b")) == ["Drums", "Chair"]
    expect tab.is_visible("Nobody else is coming.") and tab.is_visible("Passed (2 of 2)")

    tab.type("Temple", "5. North")
    expect tab.texts(css(".here b")) == ["Chair"] and tab.texts(css(".next b")) == ["Drums"]
  })
}

test "a host whose temple is visited twice sees the head return before the tail has passed"
    with scenarios, test_tabs {
  play(() => {
    spring = under_way()
    again = StopDetails { name: "South", host_id: id_of(spring.admin, "hui") }
    _ = spring.admin.send(Server.stops.add(spring.id, again))
    spring.leave(spring.drums, "Home")
    spring.arrive(spring.lions, "North")
    spring.arrive(spring.chair, "Gate")
    tab = spring.open(spring.host, :temple)
    expect tab.texts(css(".next b")) == ["Chair", "Drums"]
    expect tab.texts(css(".next h2")) == ["Coming next", "Coming next to South (stop 7)"]
    expect tab.texts(css(".next .away")) == ["2 stops away", "1 stop away"]
  })
}
