// Every screen, with names and messages that are as long as is allowed and have nowhere to break.
import calls { Seen }
import test_tabs { css }
import time
import server/scenarios { move_clock }
import ./account { UserName, signed_in }
import ./board
import ./festival { Page, address, edited, settings, time_of }
import ./holds
import ./main { play }
import ./model { Name, Note }
import ./people { id_of }
import ./processions
import ./reports { CheckIn }
import ./stops { StopDetails }
import ./troupes { TroupeDetails }
import ./everyone

const name: Name = "W".repeat(60)
const user_name: UserName = "W".repeat(100)
const note: Note = "W".repeat(200)

test "no screen scrolls sideways, however long the names are" with scenarios, test_tabs {
  set_time_limit(2m)
  play(() => {
    admin = signed_in("admin")
    admin.send(Server.people.invite(user_name, "ann@example.com", :member))
    (admin_id, ann_id) = (id_of(admin, "admin"), id_of(admin, "ann"))
    id = admin.send(Server.processions.create(settings(name)))
    route = [admin_id, admin_id, ann_id, admin_id, admin_id, admin_id].map(
      host_id => admin.send(Server.stops.add(id, StopDetails { name, host_id }))
    )
    line = [admin_id, admin_id, ann_id].map(
      marshal_id => admin.send(Server.troupes.add(id, TroupeDetails { name, marshal_id }))
    )
    summary = admin.send(Server.board.get(id)).summary
    admin.send(Server.processions.set_phase(Seen.of(summary), :under_way))

    // The first troupe is held, and a wait is suggested for the second.
    for report in [CheckIn.arrived(route[0]), :left(route[0]), :arrived(route[4])] {
      admin.send(Server.reports.check_in(line[0], report))
    }

    admin.send(Server.reports.check_in(line[1], :arrived(route[1])))
    admin.send(Server.holds.issue(line[0], route[4], note))

    // Times are longest on another day, and by then the second troupe is overdue.
    starting = edited(summary.settings, it => {
      it.day = time.Date { year: 2026, month: 9, day: 30 }
      it.start = time_of("23:59")
    })

    _ = admin.send(Server.processions.update(id, starting))
    move_clock(1h)

    // The longest name gets a warning beside it.
    admin.send(Server.people.set_disabled(ann_id, true))

    tab = admin.open_tab("/")
    screens: List<Text> = ["/", "/people"] + Page.all.map(page => address(id, page))
    var too_wide: List<(Text, Int)> = []
    for width in [390, 800, 1280] {
      tab.resize(width, 800)
      for screen in screens {
        tab.visit(screen)
        if screen == address(id, :marshal) { tab.click(css("article:first-child summary")) }
        if tab.overflows_horizontally(css("html")) { too_wide.push((screen, width)) }
        if screen == address(id, :log) and tab.overflows_horizontally(css(".log")) {
          too_wide.push(("the log's table", width))
        }
      }
    }

    // The third troupe hasn't checked in, so it's named as not held.
    _ = admin.send(Server.everyone.hold(id, note))
    for width in [390, 800, 1280] {
      tab.resize(width, 800)
      tab.visit(address(id, :board))
      expect tab.is_visible("Not held: {name}")
      if tab.overflows_horizontally(css("html, .not-held")) { too_wide.push(("not held", width)) }
    }

    expect too_wide == []
  })
}
