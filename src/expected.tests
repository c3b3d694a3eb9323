// Expected arrivals, as the screens show them. Every figure here was worked out by hand.
import test_tabs { BrowserTab, css }
import server/scenarios { wait }
import ./account { signed_in }
import ./festival { address, coming, drums_at_east, gathered, log_lines, set_clock }
import ./holds
import ./logs
import ./main { play, play_on }
import ./processions
import ./board
import ./troupes { TroupeDetails }

fn last(tab: BrowserTab) -> Text? { tab.texts(css(".last-expected strong")).first() }

test "a host expects each troupe a spacing after the last, and the board expects the tail at Home"
    with scenarios, test_tabs {
  play(() => {
    spring = gathered()
    set_clock("08:40")
    temple = spring.open(spring.host, :temple)
    expect coming(temple) == ["Drums: 09:35", "Lions: 09:37", "Chair: 09:39"]
    expect temple.texts(css(".next .expected")) == ["Expected at 09:35"]
    expect temple.is_visible("Last troupe expected at South: 09:39")

    office = spring.open(spring.admin, :board)
    expect office.is_visible("Last troupe expected at Home: 10:29")
    expect office.texts(css("td .expected"))
      == ["09:10", "09:12", "09:14"].map(at => "Expected at East at {at}")
    phone = spring.open(spring.lions.marshal, :marshal)
    expect phone.texts(css(".expected")) == ["Expected at East at 09:12"]
  })
}

test "expected times keep up with the clock, with no report or reload, or even a signal"
    with scenarios, test_tabs {
  is_offline = each(false, true)
  play(() => {
    spring = drums_at_east()
    temple = spring.open(spring.host, :temple)
    office = spring.open(spring.admin, :board)
    phone = spring.open(spring.drums.marshal, :marshal)
    expect coming(temple) == ["Drums: 09:37", "Lions: 09:48", "Chair: 09:50"]
    if is_offline {
      for tab in [temple, office, phone] { tab.set_network(:offline) }
    }

    wait(17m + 30s)
    expect coming(temple) == ["Drums: 09:50", "Lions: 10:05", "Chair: 10:07"]
    expect last(temple) == "10:07" and last(office) == "10:57"
    expect phone.is_visible("Expected at South at 09:50")
  })
}

test "a held troupe isn't expected beyond its hold, and holds up nobody else's time"
    with scenarios, test_tabs {
  play(() => {
    spring = drums_at_east()
    hold_id = spring.hold_at(spring.drums, "East")
    temple = spring.open(spring.host, :temple)
    office = spring.open(spring.admin, :board)
    expect coming(temple) == ["Drums: Held at East", "Lions: 09:48", "Chair: 09:50"]
    expect last(temple) == "Not known" and last(office) == "Not known"
    expect office.texts(css("td .expected"))[0] == "Held at East"

    set_clock("10:00")
    spring.admin.send(Server.holds.release(spring.drums.id, hold_id))
    wait(5s)
    expect coming(temple)[0] == "Drums: 10:20"

    // One that's held on the road is still expected at the hold's stop.
    spring.leave(spring.drums, "East")
    _ = spring.hold_at(spring.drums, "South")
    wait(5s)
    expect coming(temple)[0] == "Drums: 10:20" and last(temple) == "10:37"
    temple.type("Temple", "4. West")
    expect coming(temple)[0] == "Drums: Held at South" and last(temple) == "Not known"
  })
}

test "rites don't move a time, and nobody is expected after the finish" with scenarios, test_tabs {
  play(() => {
    spring = gathered()
    spring.skip_to_south()
    set_clock("09:45")
    office = spring.open(spring.admin, :board)
    temple = spring.open(spring.host, :temple)
    expect office.texts(css("td .expected"))[0] == "Expected at West at 09:55"
    spring.set_phase(:finished)
    wait(5s)
    for tab in [office, temple] { expect tab.count(css(".expected, .last-expected")) == 0 }
  })
}

test "the farthest along is taken first, and ties go by the marching order"
    with scenarios, test_tabs {
  play(() => {
    spring = gathered()
    spring.admin.send(Server.troupes.set_withdrawn(spring.chair.id, true))
    office = spring.open(spring.admin, :board)
    temple = spring.open(spring.host, :temple)
    set_clock("09:00")
    spring.leave(spring.lions, "Gate")
    set_clock("09:01")
    spring.leave(spring.drums, "Gate")
    set_clock("09:02")
    expect office.texts(css("td .expected"))
      == ["Expected at East at 09:11", "Expected at East at 09:13"]
    set_clock("09:08")
    spring.arrive(spring.lions, "East")
    set_clock("09:09")
    expect coming(temple) == ["Lions: 09:33", "Drums: 09:36"] and last(temple) == "09:36"

    flags_id = spring.admin.send(Server.troupes.add(spring.id, TroupeDetails { name: "Flags" }))
    wait(5s)
    expect coming(temple) == ["Lions: 09:33", "Drums: 09:36"] and last(temple) == "Not known"

    spring.admin.send(Server.troupes.set_withdrawn(flags_id, true))
    for troupe in [spring.drums, spring.lions] { spring.arrive(troupe, "South") }
    wait(5s)
    expect last(temple) is none and last(office) == "10:01"
    for troupe in [spring.drums, spring.lions] { spring.arrive(troupe, "Home") }
    wait(5s)
    expect office.count(css(".expected, .last-expected")) == 0
  })
}

// The version before the timetable saved these files, in a scene in which Lions and Chair were at
// Gate, and Drums arrived at South at 09:40.
const before_the_timetable = embed "old_data/before_the_timetable/"

test "an earlier version's procession has the default minutes and a blank log"
    with scenarios, test_tabs {
  play_on(before_the_timetable, () => {
    set_clock("09:42")
    (ann, hui) = (signed_in("ann"), signed_in("hui"))
    id = copy hui.send(Server.processions.list())[0].id
    shown = hui.send(Server.board.get(id))
    expect shown.stops.all(stop => stop.walk == 10 and stop.stay == 5)
    expect shown.summary.settings.start is none and shown.summary.settings.spacing == 2
    logs = shown.troupes.map(troupe => Server.logs.of_troupe(id, troupe.id))
    expect logs.flat_map(asking => log_lines(hui.send(asking))) == []

    office = ann.open_tab(address(id, :board))
    expect office.texts(css("td .expected"))[0] == "Expected at West at 09:55"
    expect office.texts(css(".wait h3")) == ["Drums should wait at South"]
    expect coming(hui.open_tab(address(id, :temple))) == ["Lions: 10:07", "Chair: 10:09"]

    // This goes by the page. Every scene numbers its own calls alike, so the saved store would take
    // one for a repeat.
    set_clock("09:45")
    office.click("Check in")
    office.click("Performing rites")  // With no logged time, Drums counts from this report.
    expect office.is_visible("Expected at West at 10:00")
    set_clock("09:50")
    office.click("Leaving South")
    expect logs.flat_map(asking => log_lines(hui.send(asking))) == ["South -09:50"]
  })
}
