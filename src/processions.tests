import test_tabs { css }
import server/scenarios
import ./account { joined, signed_in }
import ./main { play }

pub fn settings(name: Name, day: Str = "2027-03-01", allowed_gap: AllowedGap = 1) -> Settings {
  Settings { name, day: time.Date.parse(day) else panic("not a date"), allowed_gap }
}

test "a coordinator creates processions, and the latest is listed first" with scenarios, test_tabs {
  play(() => {
    admin = signed_in("admin")
    tab = admin.open_tab("/")
    expect tab.is_visible("There are no processions yet.")
    tab.click("New procession")
    tab.type("Name", "Spring")
    tab.type("Date", "2027-04-29")
    tab.click("Create")
    _ = admin.send(Server.processions.create(settings("Autumn", day: "2027-10-08")))
    _ = admin.send(Server.processions.create(settings("Last year", day: "2026-05-09")))
    tab.visit("/")
    tab.reload()
    expect tab.texts(css(".procession h2")) == ["Autumn", "Spring", "Last year"]
    expect tab.is_visible("Thursday, April 29, 2027")
  })
}

test "someone who has only joined can't see or create a procession" with scenarios {
  play(() => {
    _ = signed_in("admin").send(Server.processions.create(settings("Spring")))
    stranger = joined("mal")
    expect stranger.send(Server.processions.list()).is_empty()
    expect stranger.send(Server.processions.create(settings("Mine"))) fails e
      and e.kind is :forbidden
  })
}
