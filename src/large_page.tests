// The screens, for a procession that's as large as is allowed.
import calls { Seen }
import test_tabs { css }
import server/scenarios { wait }
import ./festival { Festival, log_rows, midnight, not_held, planned, set_clock, set_clock_to }
import ./main { play }
import ./model { Name }
import ./people { id_of }
import ./reports
import ./stops { StopDetails }
import ./troupes { TroupeDetails }
import ./everyone

fn numbered(word: Str, number: Int) -> Name { Name.of("{word} {number}") else panic("not a name") }

// The festival, with Temples 7 to 100 after Home, and Troupes 4 to 100 after Chair. Cy is their
// marshal too. `stop_for` gives the index of the stop that each place in the line has arrived at.
fn largest_at(stop_for: fn(Int) -> Int) -> Festival {
  spring = planned()
  for number in 7..=100 {
    _ = spring.admin.send(Server.stops.add(spring.id, StopDetails {
      name: numbered("Temple", number),
    }))
  }

  for number in 4..=100 {
    details = TroupeDetails {
      name: numbered("Troupe", number),
      marshal_id: spring.chair.marshal_id,
    }

    _ = spring.admin.send(Server.troupes.add(spring.id, details))
  }

  spring.set_phase(:under_way)
  shown = spring.saved_board()
  for place, troupe in shown.troupes {
    stop = shown.stops[stop_for(place)]
    marshal = [spring.drums, spring.lions, spring.chair][min(place, 2)].marshal
    marshal.send(Server.reports.check_in(troupe.id, :arrived(stop.id)))
  }

  spring
}

// The first 25 troupes are at Temple 60, the next 5 at Temple 57 and the rest at Temple 56, so the
// only gap that's too wide is the one between the table's first two pages.
fn largest() -> Festival {
  largest_at(place => if place < 25 { 59 } else if place < 30 { 56 } else { 55 })
}

test "the board has every troupe of the largest procession, on four pages"
    with scenarios, test_tabs {
  set_time_limit(2m)
  play(() => {
    spring = largest()
    tab = spring.open(spring.host, :board)
    expect tab.texts(css(".figures dd")) == ["4 stops", "1", "0 of 100", "1 stop"]
    expect tab.texts(css(".wait h3")) == ["Troupe 25 should wait at Temple 60"]
    expect tab.texts(css("td .behind.danger")) == ["Troupe 26 is 3 stops behind"]

    expect tab.count(css(".temple")) == 100 and tab.count(css(".onward.gap")) == 6
    markers = [111, 113, 119].map(step => tab.count(css("[data-step='{step}'] .marker")))
    expect markers == [70, 5, 25] and tab.texts(css(".should-wait")) == ["Troupe 25"]

    for first in [26, 51, 76] {
      tab.click("Next page")
      expect tab.texts(css("td b")) == List.filled_by(25, i => "{first + i}. Troupe {first + i}")
    }

    expect tab.count(css("td .behind")) == 24  // Nobody follows the last.
  })
}

test "a coordinator holds a troupe from the second page, which stays open as the board changes"
    with scenarios, test_tabs {
  set_time_limit(2m)
  play(() => {
    spring = largest()
    tab = spring.open(spring.admin, :board)
    tab.click("Next page")
    expect tab.texts(css("td .place"))[4..6] == ["At Temple 57", "At Temple 56"]
    expect tab.texts(css("td .behind"))[4] == "Troupe 31 is 1 stop behind"
    tab.click("Hold Troupe 30")
    tab.click("Issue the hold")
    held = spring.saved_board().troupes.filter(it => it.hold is not none)
    expect held.map(it => (it.name, it.hold?.stop)) == [("Troupe 30", some(56))]

    // Everyone else moves up a place, so Troupe 26 goes to the first page.
    spring.admin.send(Server.troupes.move(spring.drums.id, none))
    wait(5s)
    expect tab.texts(css("td b"))[0] == "26. Troupe 27"
    expect tab.texts(css("tr:has(.badge.warning) b")) == ["29. Troupe 30"]
  })
}

test "a host's lists have every troupe of the largest procession" with scenarios, test_tabs {
  set_time_limit(2m)
  play(() => {
    spring = largest()
    tab = spring.open(spring.host, :temple)
    expect tab.is_visible("Passed (100 of 100)")
    tab.type("Temple", "57. Temple 57")
    expect tab.texts(css(".here b")) == List.filled_by(5, i => "Troupe {26 + i}")
    expect tab.texts(css(".coming b")) == List.filled_by(70, i => "Troupe {31 + i}")
    expect tab.texts(css(".next b")) == ["Troupe 31"] and tab.is_visible("Passed (25 of 100)")
  })
}

test "the last troupe of the largest procession checks in at its last stop"
    with scenarios, test_tabs {
  set_time_limit(2m)
  play(() => {
    spring = largest()
    spring.change_troupe("Troupe 100", it => { it.marshal_id = id_of(spring.admin, "hui") })
    tab = spring.open(spring.host, :marshal)
    tab.click("Missed a check-in?")
    tab.click("Skip to Temple 99 (stop 99)")
    tab.click("We're there")
    tab.click("Leaving Temple 99")
    tab.click("Arrived at Temple 100")
    expect tab.is_visible("At Temple 100")
      and tab.is_visible("You've reached the end of the route.")
  })
}

test "turning the page doesn't leave its first troupe under the bar" with scenarios, test_tabs {
  set_time_limit(2m)
  play(() => {
    spring = largest()
    tab = spring.open(spring.host, :board)
    tab.click("Next page")
    wait(1s)
    bar = tab.bounding_box(css(".shell > header"))
    expect tab.bounding_box(css("td b", text: "26. Troupe 26")).y >= bar.y + bar.height
  })
}

// test/largest.py fills the whole log, in the built server.
test "a phone shows one troupe's times, or one temple's, in the largest procession"
    with scenarios, test_tabs {
  set_time_limit(2m)
  play(() => {
    set_clock("22:00")
    spring = largest()
    route = spring.admin.send(Server.stops.list(spring.id))
    for index in 59..90 {
      set_clock_to(midnight + 22h + 5m * (index - 58))
      spring.drums.marshal.send(spring.drums.check_in(:left(route[index].id)))
      spring.drums.marshal.send(spring.drums.check_in(:arrived(route[index + 1].id)))
    }

    tab = spring.open(spring.drums.marshal, :board)
    tab.resize(390, 800)
    expect tab.texts(css("td .expected"))[0] == "Expected at Temple 92 at 00:50 on 2 March"
    expect tab.has_text(css(".overdue-troupes"), "Troupe 10, Troupe 11, and 89 more")

    // It's 00:35, and the 70 at Temple 56 have 44 walks and 43 stays to go, 2 minutes apart.
    expect tab.is_visible("Last troupe expected at Temple 100: 13:48 on 2 March")

    tab.click("Log")
    rows = log_rows(tab)
    expect rows.size == 100 and rows[59] == "60. Temple 60|22:00|22:05"
    expect rows[89] == "90. Temple 90|00:30 on 2 March|00:35 on 2 March"
    expect not tab.overflows_horizontally(css("html"))
      and not tab.overflows_horizontally(css(".log"))

    tab.type("Temple", "56. Temple 56")
    expect log_rows(tab)[30..] == List.filled_by(70, i => "{31 + i}. Troupe {31 + i}|22:00|")
  })
}

test "a phone holds and releases 100 troupes, with the button and the count above the holds"
    with scenarios, test_tabs {
  set_time_limit(2m)
  play(() => {
    spring = largest_at(_ => 49)
    tab = spring.open(spring.admin, :board)
    tab.resize(390, 800)
    tab.click("Hold everyone")
    tab.type("Message for the marshals (optional)", "W".repeat(200))
    tab.click("Hold them")
    expect tab.is_visible("100 troupes were newly held.")
    expect not tab.bounding_box(css(".toast")).overlaps(tab.bounding_box(css("header nav")))
    holds = tab.texts(css(".wait.held h3"))
    expect holds.size == 100 and holds.all(title => title.ends_with(" is held at Temple 50"))

    first_hold = tab.bounding_boxes(css(".wait.held"))[0]
    for above in ["Release everyone", css("p", text: "0 of 100 holds acknowledged")] {
      box = tab.bounding_box(above)
      expect box.y + box.height <= first_hold.y
    }

    expect not tab.overflows_horizontally(css("html"))
    tab.click("Release everyone")
    expect tab.is_visible("100 holds will end.")
    tab.click("Release them")
    expect tab.is_visible("100 holds were released.") and tab.count(css(".wait.held")) == 0
  })
}

test "a phone names all 99 troupes that aren't held, below the button" with scenarios, test_tabs {
  set_time_limit(2m)
  play(() => {
    spring = largest_at(_ => 49)
    performing = copy spring.saved_board().troupes[1..]
    for troupe in performing {
      marshal = if troupe.name == "Lions" { spring.lions.marshal } else { spring.chair.marshal }
      marshal.send(Server.reports.mark_rites(troupe.id, Seen.of(troupe.progress), true))
    }

    expect spring.admin.send(Server.everyone.hold(spring.id, "")).newly_held == 1
    tab = spring.open(spring.admin, :board)
    tab.resize(390, 800)
    between = List.filled_by(96, i => "Troupe {4 + i}").join(", ")
    expect not_held(tab) == ["Not held: Lions, Chair, {between}, and Troupe 100"]

    button = tab.bounding_box("Release everyone")
    expect button.y + button.height <= tab.bounding_box(css(".not-held")).y
    expect not tab.overflows_horizontally(css("html, .not-held"))
  })
}
