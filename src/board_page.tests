import test_tabs { css }
import server/scenarios { wait }
import ./festival { strung_out, under_way }
import ./main { play }
import ./troupes

test "the board shows where each troupe is, and who should wait" with scenarios, test_tabs {
  play(() => {
    spring = under_way()
    tab = spring.open(spring.host, :board)
    expect tab.is_visible("The line is together. Nobody needs to wait.")
    spring.leave(spring.drums, "West")
    spring.arrive(spring.lions, "Gate")
    spring.arrive(spring.chair, "East")
    wait(5s)
    expect tab.texts(css(".figures dd")) == ["3 stops", "1", "0 of 3", "1 stop"]
    expect tab.texts(css("td .place")) == ["On the way to North", "At Gate", "At East"]
    expect tab.texts(css("td .behind")) == ["Lions is 3 stops behind", "Chair has overtaken it"]
    expect tab.texts(css(".wait h3")) == ["Drums should wait at North"]
    expect not tab.is_visible("Issue hold for Drums") and not tab.is_visible("Hold Lions")

    spring.mark_rites(spring.drums, true)
    wait(5s)
    expect tab.texts(css(".wait h3")) == ["A gap is open behind Drums"]
    expect tab.is_visible("Lions is 3 stops behind. No wait is suggested during rites.")

    spring.arrive(spring.drums, "Home")
    spring.admin.send(Server.troupes.set_withdrawn(spring.lions.id, true))
    wait(5s)
    expect tab.texts(css(".figures dd")) == ["4 stops", "1", "1 of 2", "1 stop"]
    expect tab.is_visible("Chair is 4 stops behind. There's no stop left to wait at.")
  })
}

test "a coordinator takes a suggestion, and releases the troupe when the gap closes"
    with scenarios, test_tabs {
  play(() => {
    spring = under_way()
    spring.arrive(spring.drums, "East")
    tab = spring.open(spring.admin, :board)
    tab.set_network(each(:ok, :lost_reply(1)))
    tab.click("Issue hold for Drums")
    wait(45s)
    expect tab.texts(css(".wait h3")) == ["Drums is held at East"]
    expect tab.texts(css(".wait p")) == ["“Wait for Lions.”", "Lions is 2 stops behind."]
    expect not tab.has_text(css("body"), "already being held")
    spring.arrive(spring.lions, "Gate")
    wait(5s)
    expect tab.is_visible("Lions is 1 stop behind. That's within the allowed gap.")
    tab.click("Release Drums")
    expect tab.is_visible("The line is together. Nobody needs to wait.")
  })
}

test "a hold that's written while the troupe leaves is refused, and can be issued afresh"
    with scenarios, test_tabs {
  play(() => {
    spring = under_way()
    spring.arrive(spring.chair, "Gate")
    tab = spring.open(spring.admin, :board)
    tab.click("Hold Chair")
    spring.leave(spring.chair, "Gate")
    wait(5s)
    tab.click("Issue the hold")
    expect tab.is_visible("Chair can't wait at Gate from where it is now.")
    tab.click("Cancel")
    tab.click("Hold Chair")
    tab.type("Message for the marshal (optional)", "Firecrackers ahead")
    tab.click("Issue the hold")
    expect spring.hold_on(spring.chair) is some(hold)
      and hold.stop == 1
      and hold.note == "Firecrackers ahead"
  })
}

test "the drawing puts each troupe at its spot, and marks just the wide gap"
    with scenarios, test_tabs {
  play(() => {
    spring = under_way()
    tab = spring.open(spring.host, :board)
    expect tab.texts(css(".temple")) == ["Gate", "East", "South", "West", "North", "Home"]
    expect tab.texts(css(".gathering .marker")) == ["Drums", "Lions", "Chair"]
    expect tab.count(css(".onward.clear")) == 11

    spring.arrive(spring.drums, "North")
    spring.leave(spring.lions, "South")
    spring.arrive(spring.chair, "East")
    spring.mark_rites(spring.chair, true)
    wait(5s)
    expect tab.texts(css(".marker")) == ["Chair", "Lions", "Drums"]
    expect tab.texts(css("[data-step='3'] .temple, [data-step='3'] .rites")) == ["East", "Chair"]
    expect tab.texts(css("[data-step='6'] .marker")) == ["Lions"]
    expect tab.texts(css("[data-step='9'] .temple, [data-step='9'] .should-wait"))
      == ["North", "Drums"]
    expect tab.count(css(".onward.together")) == 3
      and tab.count(css("[data-step='3'] .onward.together")) == 1
    expect tab.count(css(".onward.gap")) == 3 and tab.count(css("[data-step='6'] .onward.gap")) == 1
    expect tab.count(css(".turn.gap")) == 1

    spring.admin.send(Server.troupes.set_withdrawn(spring.lions.id, true))
    wait(5s)
    expect tab.texts(css(".marker")) == ["Chair", "Drums"] and tab.count(css(".onward.gap")) == 6
  })
}

test "the line isn't called together when its first troupe has been left behind"
    with scenarios, test_tabs {
  play(() => {
    spring = under_way()
    spring.arrive(spring.drums, "Gate")
    spring.arrive(spring.lions, "North")
    spring.arrive(spring.chair, "North")
    tab = spring.open(spring.admin, :board)
    expect not tab.is_visible("The line is together. Nobody needs to wait.")
    expect tab.texts(css(".figures dd")) == ["4 stops", "1", "0 of 3", "1 stop"]
    expect tab.texts(css(".wait h3")) == ["Drums has been left behind"]
    expect tab.is_visible("Lions has overtaken it, and is 4 stops ahead.")
    expect tab.count(css(".onward.gap")) == 8 and not tab.is_visible("Issue hold for Drums")

    // Holding it there only makes that worse, so its release is still the button to press.
    _ = spring.hold_at(spring.drums, "Gate")
    wait(5s)
    expect tab.is_visible("Lions has overtaken it, and is 4 stops ahead.")
    expect tab.texts(css(".wait button.primary")) == ["Release"]
  })
}

test "a troupe that leaves a temple before the one that it follows has overtaken it"
    with scenarios, test_tabs {
  play(() => {
    spring = under_way()
    tab = spring.open(spring.host, :board)
    at_the_start = tab.texts(css("td .behind"))
    spring.arrive(spring.drums, "East")
    spring.leave(spring.lions, "East")
    spring.arrive(spring.chair, "East")
    wait(5s)
    expect tab.texts(css("td .behind")) == ["Lions has overtaken it", "Chair is close by"]
    expect tab.texts(css("td .behind.warning")) == ["Lions has overtaken it"]
    expect at_the_start == ["Lions hasn't checked in either", "Chair hasn't checked in either"]
  })
}

test "the figures and the last times leave out a troupe while it's withdrawn"
    with scenarios, test_tabs {
  play(() => {
    spring = strung_out()
    spring.arrive(spring.drums, "Home")
    spring.arrive(spring.lions, "West")
    spring.admin.send(Server.troupes.set_withdrawn(spring.chair.id, true))
    (office, temple) = (spring.open(spring.admin, :board), spring.open(spring.host, :temple))
    expect office.texts(css(".figures dd")) == ["2 stops", "1", "1 of 2", "1 stop"]
    expect office.is_visible("Last troupe expected at Home: 09:48")
    expect temple.is_visible("Passed (2 of 2)") and temple.count(css(".last-expected")) == 0

    spring.admin.send(Server.troupes.set_withdrawn(spring.chair.id, false))
    wait(5s)
    expect office.texts(css(".figures dd")) == ["5 stops", "2", "1 of 3", "1 stop"]
    expect office.is_visible("Lions should wait at West")
    expect temple.is_visible("Last troupe expected at South: 09:48")
    expect office.is_visible("Last troupe expected at Home: 10:38")
  })
}
