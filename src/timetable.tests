// Walks, stays, the start time and the spacing, and the head's planned arrivals.
import test_tabs { BrowserTab, css, open_blank_tab }
import server/scenarios { wait }
import ./festival { address, edited, planned, time_of, timetabled }
import ./main { play }
import ./processions { Settings }
import ./stops { StopDetails }
import ./account { sign_in_by_form }
import ./board

// The planned times on a screen, without the words before them.
fn planned_times(tab: BrowserTab) -> List<Text> {
  tab.texts(css(".planned-time")).map(line => Text(line.cut_text(" at ").1 else line))
}

test "the plan gives the head's arrivals, and the first stop's minutes don't count"
    with scenarios, test_tabs {
  play(() => {
    spring = timetabled()
    spring.change_stop("Gate", it => { (it.walk, it.stay) = (240, 240) })
    tab = spring.open(spring.admin, :plan)
    expect planned_times(tab) == ["09:00", "09:10", "09:35", "09:50", "10:10", "10:25"]
    expect tab.is_visible("Head planned to leave at 09:00")
    expect tab.texts(css(".minutes"))[..2]
      == ["Walk 10 min · Stay 5 min", "Walk 20 min · Stay 10 min"]
    expect tab.is_visible("Spacing: 2 minutes between troupes")
  })
}

test "minutes move with their stop, and a host's planned time follows the start"
    with scenarios, test_tabs {
  play(() => {
    spring = timetabled()
    spring.admin.send(Server.stops.move(spring.id, spring.stop_id("North"), spring.stop_id("West")))
    plan = spring.open(spring.admin, :plan)
    expect plan.texts(css(".route b"))[3..] == ["North", "West", "Home"]
    expect planned_times(plan)[3..] == ["10:00", "10:10", "10:25"]

    phone = open_blank_tab(browser: "phone")
    phone.set_time_zone("Europe/London")
    phone.visit(address(spring.id, :temple))
    sign_in_by_form(phone, "hui", "a-password")
    expect phone.is_visible("Head planned to arrive at 09:35")
    plan.click("Settings")
    plan.type("Start time (optional)", "23:30")
    plan.click("Save")
    wait(5s)
    expect phone.is_visible("Head planned to arrive at 00:05 on 2 March")

    plan.click("Settings")
    plan.type("Start time (optional)", "")
    plan.click("Save")
    wait(5s)
    expect planned_times(plan) == [] and planned_times(phone) == []
  })
}

test "a new stop has the default minutes, unless it's given others" with scenarios, test_tabs {
  play(() => {
    spring = timetabled()
    tab = spring.open(spring.admin, :plan)
    tab.type("Temple", "Harbor")
    tab.type("Walk from the stop before, in minutes", "240")
    tab.type("Stay, in minutes", "0")
    tab.click("Add stop")
    tab.type("Temple", "Hill")
    tab.click("Add stop")
    expect tab.texts(css(".minutes"))[5..]
      == ["Walk 240 min · Stay 0 min", "Walk 10 min · Stay 5 min"]
    expect planned_times(tab)[6..] == ["14:30", "14:40"]
  })
}

test "the forms refuse minutes that are out of range" with scenarios, test_tabs {
  play(() => {
    spring = timetabled()
    before = spring.saved_board()
    tab = spring.open(spring.admin, :plan)
    tab.click("Change East")
    tab.click("Edit")
    for (walk, stay, refusal) in [
      ("0", "5", "Choose from 1 to 240 minutes."),
      ("241", "5", "Choose from 1 to 240 minutes."),
      ("1.5", "5", "Enter a whole number."),
      ("10", "-1", "Choose from 0 to 240 minutes."),
      ("10", "241", "Choose from 0 to 240 minutes."),
    ] {
      tab.type("Walk from the stop before, in minutes", walk)
      tab.type("Stay, in minutes", stay)
      tab.click("Save")
      expect tab.is_visible(refusal)
    }

    tab.click("Cancel")
    tab.click("Settings")
    tab.type("Spacing between troupes, in minutes", "61")
    tab.click("Save")
    expect tab.is_visible("Choose from 0 to 60 minutes.")
    expect spring.saved_board() == before
  })
}

test "so does the server, whatever a page sends" with scenarios {
  (field, value, status) = each(
    ("walk", "0", 400),
    ("walk", "241", 400),
    ("walk", "1.5", 400),
    ("walk", "1", 200),
    ("stay", "-1", 400),
    ("stay", "240", 200),
    ("spacing", "61", 400),
    ("spacing", "60", 200),
  )
  play(() => {
    spring = planned()
    call = if field == "spacing" {
      spring.admin.new_call(Server.processions.create(Settings {
        ..spring.summary().settings,
        spacing: 37,
      }))
    } else {
      spring.admin.new_call(Server.stops.add(spring.id, StopDetails {
        name: "Hill",
        walk: 37,
        stay: 37,
      }))
    }

    body = call.body.replace("\"{field}\":37", "\"{field}\":{value}")
    expect scenarios.Call { ..call, body }.send().status() == status
  })
}

test "only a coordinator changes the timetable, even where it's been walked, until the finish"
    with scenarios {
  play(() => {
    spring = timetabled()
    spring.set_phase(:under_way)
    spring.arrive(spring.drums, "West")
    (south, was) = (spring.planned_stop("South"), spring.summary().settings)
    longer_walk = edited(south.details, it => { it.walk = 30 })
    later_start = edited(was, it => { (it.start, it.spacing) = (time_of("10:00"), 0) })
    slowing = Server.stops.update(spring.id, south.id, longer_walk)
    delaying = Server.processions.update(spring.id, later_start)

    for member in [spring.drums.marshal, spring.host] {
      expect member.send(slowing) fails e and e.kind is :forbidden
      expect member.send(delaying) fails e and e.kind is :forbidden
    }

    spring.set_phase(:finished)
    expect spring.admin.send(slowing) fails e and e.message == "This procession has finished."
    expect spring.admin.send(delaying) fails e and e.message == "This procession has finished."

    spring.set_phase(:under_way)
    _ = (spring.admin.send(slowing), spring.admin.send(delaying))
    shown = spring.host.send(Server.board.get(spring.id))
    expect shown.stops[2].walk == 30 and shown.stops[2].stay == 10
    expect shown.summary.settings == Settings { ..was, start: time_of("10:00"), spacing: 0 }
  })
}
