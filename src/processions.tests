import test_tabs { css }
import server/scenarios
import ./account { joined, signed_in }
import ./festival { settings, under_way }
import ./main { play }

test "a coordinator creates processions, and the latest is listed first" with scenarios, test_tabs {
  play(() => {
    admin = signed_in("admin")
    tab = admin.open_tab("/")
    expect tab.is_visible("There are no processions yet.")
    tab.click("New procession")
    tab.type("Name", "Spring")
    tab.type("Date", "2027-04-29")
    tab.click("Create")
    _ = admin.send(Server.processions.create(settings("Autumn", day: "2027-10-08")))
    _ = admin.send(Server.processions.create(settings("Last year", day: "2026-05-09")))
    tab.visit("/")
    tab.reload()
    expect tab.texts(css(".procession h2")) == ["Autumn", "Spring", "Last year"]
    expect tab.is_visible("Thursday, April 29, 2027")
  })
}

test "someone who has only joined can't see or create a procession" with scenarios {
  play(() => {
    _ = signed_in("admin").send(Server.processions.create(settings("Spring")))
    stranger = joined("mal")
    expect stranger.send(Server.processions.list()).is_empty()
    expect stranger.send(Server.processions.create(settings("Mine"))) fails e
      and e.kind is :forbidden
  })
}

test "a procession with no route can't start" with scenarios {
  play(() => {
    admin = signed_in("admin")
    _ = admin.send(Server.processions.create(settings("Spring")))
    seen = Seen.of(admin.send(Server.processions.list())[0])
    expect admin.send(Server.processions.set_phase(seen, :under_way)) fails e
      and e.message == "Add at least two stops and a troupe first."
  })
}

test "a procession that has started is only deleted once it has finished" with scenarios {
  play(() => {
    spring = under_way()
    spring.arrive(spring.drums, "East")
    expect spring.set_phase(:planning) fails e and e.message.contains("already started")
    expect spring.admin.send(Server.processions.delete(Seen.of(spring.summary()))) fails e
      and e.message == "Finish the procession first."
    spring.set_phase(:finished)
    spring.admin.send(Server.processions.delete(Seen.of(spring.summary())))
    expect spring.admin.send(Server.processions.list()).is_empty()
  })
}
