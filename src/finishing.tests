// What becomes of a procession's holds when it's finished and reopened.
import test_tabs { css }
import server/scenarios { TestClient, stored_rows, wait }
import ./account { signed_in }
import ./board
import ./festival { Page, address, followers_at_gate }
import ./holds
import ./main { play, play_on }
import ./processions
import ./rehearsal

// Looks at each screen of the coordinator, the marshals of Drums and Lions, and the host.
fn expect_no_screen_says_held(id: Str) {
  for person in ["admin", "ann", "bo", "hui"].map(name => signed_in(name)) {
    for page in [Page.board, :marshal, :temple, :plan] {
      tab = person.open_tab(address(id, page))
      expect not tab.screen().lower_ascii().contains("held")
      expect tab.count(css(".held, .hold")) == 0
      tab.close()
    }
  }
}

fn expect_drums_free_at_south(admin: TestClient, id: Str) {
  expect admin.send(Server.board.get(id)).troupes.all(troupe => troupe.hold is none)
  tab = admin.open_tab(address(id, :board))
  expect tab.texts(css("td .place")) == ["At South", "At Gate", "At Gate"]
  expect tab.texts(css(".wait h3")) == ["Drums should wait at South"]
}

test "finishing ends a procession's holds, and reopening brings none back"
    with scenarios, test_tabs {
  play(() => {
    spring = followers_at_gate()
    (admin, drums, lions) = (spring.admin, spring.drums, spring.lions)
    spring.arrive(drums, "South")
    drums.marshal.send(Server.holds.acknowledge(drums.id, spring.hold_at(drums, "South")))
    lions_hold = spring.hold_at(lions, "Gate")
    spring.mark_rites(spring.chair, true)
    reported = [drums, lions, spring.chair].map(troupe => spring.progress(troupe))

    getting_other = Server.board.get(admin.send(Server.rehearsal.create()))
    unheld = admin.send(getting_other)
    admin.send(Server.holds.accept_suggestion(unheld.troupes[0].id, unheld.stops[7].id))
    other = admin.send(getting_other)

    tab = spring.open(admin, :plan)
    tab.click("Finish the procession")
    expect tab.is_visible("Marshals won't be able to check in any more. 2 holds will end.")
    tab.click("Cancel")
    expect spring.hold_on(drums)?.is_acknowledged == true
    expect spring.hold_on(lions)?.id == lions_hold

    tab.click("Finish the procession")
    tab.click("Finish")
    expect_no_screen_says_held(spring.id)
    expect admin.send(getting_other) == other

    tab.click("Reopen")
    expect_drums_free_at_south(admin, spring.id)
    expect [drums, lions, spring.chair].map(troupe => spring.progress(troupe)) == reported
    expect lions.marshal.send(Server.holds.acknowledge(lions.id, lions_hold)) fails e
      and e.message == "That hold on Lions has already ended."
    expect admin.send(getting_other) == other and other.troupes[0].hold is not none
  })
}

test "the question before finishing says how many holds will end" with scenarios, test_tabs {
  (count, warning) = each((0, ""), (1, " 1 hold will end."), (2, " 2 holds will end."))
  play(() => {
    spring = followers_at_gate()
    tab = spring.open(spring.admin, :plan)
    for troupe in [spring.lions, spring.chair][..count] { _ = spring.hold_at(troupe, "Gate") }
    wait(5s)
    tab.click("Finish the procession")
    expect tab.is_visible("Marshals won't be able to check in any more.{warning}")
  })
}

// An earlier version saved these files, in a scene that held Drums at South and then finished the
// procession. Today's version can't make them again, since that one left the hold in the rows.
const finished_with_a_hold = embed "old_data/finished_with_a_hold/"

test "a procession that an earlier version finished shows no hold, and reopens with none"
    with scenarios, test_tabs {
  play_on(finished_with_a_hold, () => {
    expect stored_rows("troupes").count(row => row.value.contains("Let the road clear.")) == 1
    admin = signed_in("admin")
    summary = copy admin.send(Server.processions.list())[0]
    expect summary.phase is :finished
    expect_no_screen_says_held(summary.id)
    admin.open_tab(address(summary.id, :plan)).click("Reopen")
    expect_drums_free_at_south(admin, summary.id)
  })
}
