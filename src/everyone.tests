import test_tabs { becomes_true, css }
import server/scenarios { kill, start, wait }
import ./board
import ./festival {
  Festival, all_held, all_three_held, ambulance, coming, confirm_hold, held, log_lines, planned,
  set_clock, strung_out,
}
import ./holds
import ./logs
import ./main { play }
import ./people { invited }
import ./rehearsal
import ./reports
import ./troupes

// Each troupe's position, rites and log.
fn reported(spring: Festival) -> List<(model.Progress, List<Text>)> {
  spring.saved_board().troupes.map(troupe => {
    (troupe.progress, log_lines(spring.admin.send(Server.logs.of_troupe(spring.id, troupe.id))))
  })
}

test "holding everyone gives each troupe an ordinary hold, and changes nothing else"
    with scenarios, test_tabs {
  play(() => {
    spring = strung_out()
    getting_other = Server.board.get(spring.admin.send(Server.rehearsal.create()))
    (other, before) = (spring.admin.send(getting_other), reported(spring))
    phones = [spring.drums, spring.lions, spring.chair].map(
      troupe => spring.open(troupe.marshal, :marshal)
    )
    temple = spring.open(spring.host, :temple)
    office = spring.open(spring.admin, :board)
    expect not office.is_visible("Release everyone")

    office.click("Hold everyone")
    confirm_hold(office, ambulance)
    expect office.is_visible("3 troupes were newly held.") and held(office) == all_three_held
    wait(5s)
    expect phones.flat_map(phone => phone.texts(css(".hold h3")))
      == ["Hold at East", "Hold at East", "Hold at Gate"]
    expect phones.all(phone => phone.is_visible("“Ambulance on the route.”"))

    phones[0].click("We'll wait")
    wait(5s)
    expect office.is_visible("1 of 3 holds acknowledged")
    expect office.texts(css("td .expected"))
      == ["Held at East", "Expected at East at 09:15", "Held at Gate"]
    expect temple.is_visible("Last troupe expected at South: Not known")
    expect reported(spring) == before
    expect spring.admin.send(getting_other) == other and other.summary.phase is :under_way

    shown = spring.saved_board()
    expect shown.troupes.map(it => it.hold?.is_acknowledged) == [true, false, false]
    kill()
    start([])
    expect spring.saved_board() == shown
  })
}

test "a troupe that's already held keeps its hold, so a second coordinator holds none"
    with scenarios, test_tabs {
  play(() => {
    (spring, (deputy, _)) = (strung_out(), invited("di", :coordinator))
    drums = spring.drums
    spring.admin.send(Server.holds.issue(drums.id, spring.stop_id("East"), "Wait for Lions."))
    spring.open(drums.marshal, :marshal).click("We'll wait")
    first = spring.hold_on(drums)
    expect first?.note == "Wait for Lions." and first?.is_acknowledged == true

    (office, annex) = (spring.open(spring.admin, :board), spring.open(deputy, :board))
    for tab in [office, annex] { tab.click("Hold everyone") }
    confirm_hold(office, "")
    expect office.is_visible("2 troupes were newly held.")
    expect spring.hold_on(drums) == first and spring.hold_on(spring.lions)?.note == ""

    shown = spring.saved_board()
    wait(5s)
    confirm_hold(annex, "Rain.")
    expect annex.is_visible("0 troupes were newly held.") and spring.saved_board() == shown

    office.click("Release everyone")
    office.click("Release them")
    expect office.is_visible("3 holds were released.") and held(office) == []
  })
}

test "troupes are held where they are on confirming, and can be released singly"
    with scenarios, test_tabs {
  play(() => {
    spring = strung_out()
    office = spring.open(spring.admin, :board)
    office.click("Hold everyone")
    office.click("Cancel")
    expect spring.saved_board().troupes.all(troupe => troupe.hold is none)

    office.click("Hold everyone")
    spring.leave(spring.drums, "East")
    confirm_hold(office, "")
    expect held(office)
      == ["Drums is held at South", "Lions is held at East", "Chair is held at Gate"]
    office.click("Release Lions")
    expect held(office) == ["Drums is held at South", "Chair is held at Gate"]

    shown = spring.saved_board()
    office.click("Release everyone")
    office.click("Cancel")
    expect spring.saved_board() == shown
  })
}

test "a troupe that can't be held is passed over, and the coordinator is warned"
    with scenarios, test_tabs {
  drums_is = each("not checked in", "performing rites", "heading Home", "Home")
  play(() => {
    spring = festival.followers_at_gate()
    spring.admin.send(Server.troupes.set_withdrawn(spring.lions.id, true))
    if drums_is != "not checked in" { spring.arrive(spring.drums, "North") }
    if drums_is == "performing rites" { spring.mark_rites(spring.drums, true) }
    if drums_is == "heading Home" { spring.leave(spring.drums, "North") }
    if drums_is == "Home" { spring.arrive(spring.drums, "Home") }

    (office, before) = (spring.open(spring.admin, :board), reported(spring))
    office.click("Hold everyone")
    confirm_hold(office, ambulance)
    wait(1m)
    expect office.is_visible("1 troupe was newly held. 1 couldn't be held.")
    expect held(office) == ["Chair is held at Gate"] and reported(spring) == before
  })
}

test "a message of 201 characters holds nobody, and one of 200 is accepted"
    with scenarios, test_tabs {
  letter = each("a", "雨")
  play(() => {
    spring = strung_out()
    office = spring.open(spring.admin, :board)
    office.click("Hold everyone")
    confirm_hold(office, letter.repeat(201))
    expect office.is_visible("Keep the message to 200 characters.")
    unchecked = "\{\"id\": \"{spring.id}\", \"note\": \"{letter.repeat(201)}\"}"
    refusal = spring.admin.post("/_calls/everyone/hold", unchecked)
    expect refusal.status() == 400 and refusal.body.contains("200 characters")
    expect spring.saved_board().troupes.all(troupe => troupe.hold is none)

    confirm_hold(office, letter.repeat(200))
    expect spring.saved_board().troupes.all(troupe => troupe.hold?.note == letter.repeat(200))
  })
}

test "only a coordinator may hold or release everyone" with scenarios, test_tabs {
  play(() => {
    spring = strung_out()
    hold_id = spring.hold_at(spring.drums, "East")
    shown = spring.saved_board()
    for person in [spring.drums.marshal, spring.host] {
      expect not spring.open(person, :board).screen().contains("everyone")
      expect person.send(Server.everyone.hold(spring.id, "")) fails e and e.kind is :forbidden
      expect person.send(Server.everyone.release(spring.id, [hold_id])) fails e
        and e.kind is :forbidden
    }

    expect spring.saved_board() == shown
  })
}

test "everyone can only be held or released while the procession is under way"
    with scenarios, test_tabs {
  play(() => {
    spring = planned()
    office = spring.open(spring.admin, :board)
    for refusal in ["This procession hasn't started yet.", "This procession has finished."] {
      wait(5s)
      expect not office.screen().contains("everyone")
      expect spring.admin.send(Server.everyone.hold(spring.id, "")) fails e and e.message == refusal
      expect spring.admin.send(Server.everyone.release(spring.id, [])) fails e
        and e.message == refusal
      spring.set_phase(:under_way)
      spring.set_phase(:finished)
    }
  })
}

test "a question goes at the finish, and reopening doesn't bring it back"
    with scenarios, test_tabs {
  (asking, confirming) = each(("Hold everyone", "Hold them"), ("Release everyone", "Release them"))
  play(() => {
    spring = strung_out()
    _ = spring.hold_at(spring.drums, "East")
    office = spring.open(spring.admin, :board)
    office.click(asking)
    expect office.is_visible(confirming)
    for phase in [model.Phase.finished, :under_way] {
      spring.set_phase(phase)
      wait(5s)
      expect not office.is_visible(confirming)
    }

    expect spring.saved_board().troupes
      .all(troupe => troupe.hold is none and troupe.released_at is none)
  })
}

test "releasing everyone restarts the expected times, and gives each troupe another 15 minutes"
    with scenarios, test_tabs {
  play(() => {
    spring = all_held()
    (office, before) = (spring.open(spring.admin, :board), reported(spring))
    temple = spring.open(spring.host, :temple)
    set_clock("10:00")
    office.click("Release everyone")
    expect office.is_visible("3 holds will end.")
    office.click("Release them")
    expect office.is_visible("3 holds were released.") and held(office) == []
    expect not office.is_visible("Release everyone") and reported(spring) == before
    wait(5s)
    expect coming(temple) == ["Drums: 10:20", "Lions: 10:25", "Chair: 10:35"]

    set_clock("10:15")
    expect office.count(css(".overdue, .overdue-troupes")) == 0
    set_clock("10:16")
    expect office.texts(css(".overdue-troupes")) == ["Overdue: Drums and Lions"]
  })
}

test "a hold that's issued after the question opened stays, and one that has ended is passed over"
    with scenarios, test_tabs {
  play(() => {
    (spring, (deputy, _)) = (all_held(), invited("di", :coordinator))
    (drums, lions, east) = (spring.drums, spring.lions, spring.stop_id("East"))
    (office, counted) = (spring.open(spring.admin, :board), spring.hold_ids())
    office.click("Release everyone")

    deputy.send(Server.holds.release(drums.id, counted[0]))
    deputy.send(Server.holds.issue(drums.id, east, "Wait for the chair."))
    spring.arrive(lions, "East")
    lions.marshal.send(Server.reports.check_in(lions.id, :left(east), counted[1]))
    wait(5s)
    expect office.is_visible("3 holds will end.")

    before = spring.saved_board().troupes
    office.click("Release them")
    expect office.is_visible("1 hold was released.") and held(office) == ["Drums is held at East"]
    expect spring.hold_on(drums)?.note == "Wait for the chair."
    expect spring.saved_board().troupes[..2] == before[..2]
  })
}

test "the coordinator is told if every hold that was counted has ended" with scenarios, test_tabs {
  play(() => {
    spring = all_held()
    office = spring.open(spring.admin, :board)
    office.click("Release everyone")
    expect spring.admin.send(Server.everyone.release(spring.id, spring.hold_ids())) == 3
    wait(5s)
    office.click("Release them")
    expect office.is_visible("0 holds were released.")
  })
}

test "releasing everyone leaves another procession's holds, even if it names them" with scenarios {
  play(() => {
    spring = all_held()
    other_id = spring.admin.send(Server.rehearsal.create())
    _ = spring.admin.send(Server.everyone.hold(other_id, ""))
    other = spring.admin.send(Server.board.get(other_id))
    theirs = other.troupes.filter_map(troupe => troupe.hold?.id)
    expect spring.admin.send(Server.everyone.release(spring.id, spring.hold_ids() + theirs)) == 3
    expect spring.admin.send(Server.board.get(other_id)) == other and not theirs.is_empty()
  })
}

test "a lost reply doesn't change the numbers that the coordinator is told"
    with scenarios, test_tabs {
  play(() => {
    spring = strung_out()
    office = spring.open(spring.admin, :board)
    for (asking, confirming, notice) in [
      ("Hold everyone", "Hold them", "3 troupes were newly held."),
      ("Release everyone", "Release them", "3 holds were released."),
    ] {
      office.click(asking)
      office.set_network(:lost_reply(1))
      office.click(confirming)
      expect becomes_true(45s, () => office.is_visible(notice))
    }
  })
}

test "a screen that missed the finish is refused when it confirms" with scenarios, test_tabs {
  (asking, confirming) = each(("Hold everyone", "Hold them"), ("Release everyone", "Release them"))
  play(() => {
    spring = all_held()
    office = spring.open(spring.admin, :board)
    office.click(asking)
    office.set_network(:offline)
    spring.set_phase(:finished)
    shown = spring.saved_board()
    office.click(confirming)
    office.set_network(:ok)
    expect becomes_true(45s, () => office.screen().contains("This procession has finished."))
    expect spring.saved_board() == shown
  })
}

test "a question that's still open after a reopening can be confirmed" with scenarios, test_tabs {
  play(() => {
    spring = strung_out()
    office = spring.open(spring.admin, :board)
    office.click("Hold everyone")
    office.set_network(:offline)
    for phase in [model.Phase.finished, :under_way] { spring.set_phase(phase) }
    office.set_network(:ok)
    wait(5s)
    confirm_hold(office, "Rain.")
    expect office.is_visible("3 troupes were newly held.") and held(office) == all_three_held
  })
}

test "the board counts the acknowledgements of the holds that stand" with scenarios, test_tabs {
  play(() => {
    spring = all_held()
    (tab, ids) = (spring.open(spring.host, :board), spring.hold_ids())
    expect tab.texts(css(".acknowledged.warning")) == ["1 of 3 holds acknowledged"]

    spring.admin.send(Server.holds.release(spring.drums.id, ids[0]))
    wait(5s)
    expect tab.texts(css(".acknowledged.warning")) == ["0 of 2 holds acknowledged"]

    spring.lions.marshal.send(Server.holds.acknowledge(spring.lions.id, ids[1]))
    spring.admin.send(Server.holds.release(spring.chair.id, ids[2]))
    wait(5s)
    expect tab.texts(css(".acknowledged:not(.warning)")) == ["1 of 1 hold acknowledged"]

    spring.admin.send(Server.holds.release(spring.lions.id, ids[1]))
    wait(5s)
    expect tab.count(css(".acknowledged")) == 0
  })
}
