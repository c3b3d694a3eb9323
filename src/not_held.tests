// While a hold from "Hold everyone" stands, the board names whoever isn't held.
import random
import sim
import test_tabs
import server/scenarios { kill, start, wait }
import ./everyone
import ./festival { all_held, confirm_hold, held, not_held, strung_out, under_way }
import ./holds
import ./main { play }
import ./people { invited }
import ./plain { Plain, Step }
import ./reports
import ./steps { Screen, random_step }
import ./troupes { TroupeDetails }

test "a troupe that was passed over is named on everyone's board until it's held"
    with scenarios, test_tabs {
  play(() => {
    (spring, (deputy, _)) = (strung_out(), invited("di", :coordinator))
    spring.mark_rites(spring.drums, true)
    tabs = [spring.admin, spring.host, deputy].map(person => spring.open(person, :board))
    office = tabs[0]
    office.click("Hold everyone")
    confirm_hold(office, "")
    for index, troupe in [spring.lions, spring.chair] {
      troupe.marshal.send(Server.holds.acknowledge(troupe.id, spring.hold_ids()[index]))
    }

    for then in ["nothing", "a reload", "a restart", "Drums leaves"] {
      if then == "a restart" {
        kill()
        start([])
      } else if then == "Drums leaves" {
        spring.mark_rites(spring.drums, false)
        spring.leave(spring.drums, "East")
      }

      wait(5s)
      for tab in tabs {
        if then == "a reload" or then == "a restart" { tab.reload() }
        expect tab.is_visible("2 of 2 holds acknowledged") and not_held(tab) == ["Not held: Drums"]
      }
    }

    office.click("Hold everyone")
    confirm_hold(office, "")
    expect held(office)[0] == "Drums is held at South" and not_held(office) == []
  })
}

test "a troupe that leaves or is released is named, until it withdraws or reaches the last stop"
    with scenarios, test_tabs {
  play(() => {
    spring = all_held()
    (office, drums) = (spring.open(spring.admin, :board), spring.drums)
    expect not_held(office) == []

    leaving = Server.reports.check_in(drums.id, :left(spring.stop_id("East")), spring.hold_ids()[0])
    drums.marshal.send(leaving)
    wait(5s)
    expect not_held(office) == ["Not held: Drums"]

    office.click("Release Chair")
    expect not_held(office) == ["Not held: Drums and Chair"]

    spring.admin.send(Server.troupes.set_withdrawn(spring.chair.id, true))
    spring.leave(drums, "North")
    wait(5s)
    expect not_held(office) == ["Not held: Drums"]

    spring.arrive(drums, "Home")
    wait(5s)
    expect not_held(office) == [] and held(office) == ["Lions is held at East"]
  })
}

test "a troupe that's added or rejoins after everyone was held is named" with scenarios, test_tabs {
  play(() => {
    spring = strung_out()
    office = spring.open(spring.admin, :board)
    office.click("Hold everyone")
    confirm_hold(office, "")
    _ = spring.admin.send(Server.troupes.add(spring.id, TroupeDetails { name: "Flags" }))
    wait(5s)
    expect office.is_visible("0 of 3 holds acknowledged")
      and not_held(office) == ["Not held: Flags"]

    spring.admin.send(Server.troupes.set_withdrawn(spring.lions.id, true))
    wait(5s)
    expect office.is_visible("0 of 2 holds acknowledged")
      and not_held(office) == ["Not held: Flags"]

    spring.admin.send(Server.troupes.set_withdrawn(spring.lions.id, false))
    wait(5s)
    expect not_held(office) == ["Not held: Lions and Flags"]
  })
}

test "nobody is named while the only holds are single ones" with scenarios, test_tabs {
  play(() => {
    spring = strung_out()
    office = spring.open(spring.admin, :board)
    _ = spring.hold_at(spring.drums, "East")
    wait(5s)
    expect not_held(office) == []

    _ = spring.admin.send(Server.everyone.hold(spring.id, ""))
    _ = spring.admin.send(Server.everyone.release(spring.id, spring.hold_ids()[1..]))
    wait(5s)
    expect not_held(office) == [] and held(office) == ["Drums is held at East"]
  })
}

fn line_for(names: [Text]) -> List<Text> {
  match names {
    [] => []
    [only] => ["Not held: {only}"]
    [first, second] => ["Not held: {first} and {second}"]
    else => panic("one of the three is held")
  }
}

test "whatever happens, the board names just those that a plain model does" (seed: sim.Seed)
    with scenarios, test_tabs {
  set_time_limit(2m)
  play(() => {
    spring = under_way()
    tab = spring.open(spring.chair.marshal, :board)
    var rng = random.new(seed), plain = Plain {}, screen = Screen(spring)
    for _ in 0..60 {
      step = if rng.below(6) == 0 { Step.hold_everyone } else { random_step(edit rng, plain) }
      expect (step, screen.send(step)) == (step, plain.take_step(step, screen.plain))
      wait(3s)
      screen = screen.refreshed(plain)
      expect not_held(tab) == line_for(plain.not_held())
    }
  })
}
