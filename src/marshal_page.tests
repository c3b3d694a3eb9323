import random
import sim
import test_tabs { css, role }
import server/scenarios { wait }
import ./festival { planned, under_way }
import ./main { play }
import ./model { Name }
import ./stops { StopDetails }

test "a marshal walks their troupe from the start to the finish" with scenarios, test_tabs {
  play(() => {
    spring = planned()
    tab = spring.open(spring.lions.marshal, :board)
    tab.click("Check in")
    expect tab.texts(css("article h2")) == ["Lions"] and not tab.is_visible("Plan")
    expect tab.is_visible("You can check in once the coordinator starts the procession.")
    spring.set_phase(:under_way)
    wait(5s)
    expect tab.is_disabled("Leaving Gate")
    tab.click("Arrived at Gate")
    tab.click("Performing rites")
    expect spring.progress(spring.lions).is_performing_rites
    tab.click("Rites have ended")
    tab.click("Leaving Gate")
    expect tab.is_visible("On the way to East")
    tab.click("Arrived at East")
    expect tab.is_visible("A gap is opening. You may be asked to wait at East.")
    tab.click("Missed a check-in?")
    tab.click("Skip to Home (stop 6)")
    tab.click("We're there")
    expect tab.is_visible("At Home") and tab.is_visible("You've reached the end of the route.")
  })
}

test "a marshal acknowledges a hold, and is asked before breaking it" with scenarios, test_tabs {
  play(() => {
    spring = under_way()
    spring.leave(spring.drums, "Gate")
    tab = spring.open(spring.drums.marshal, :marshal)
    _ = spring.hold_at(spring.drums, "East")
    wait(5s)
    expect tab.is_visible("Hold at East") and tab.is_visible("“Let the road clear.”")
    tab.click("We'll wait")
    tab.click("Arrived at East")
    tab.click("Leaving East")
    tab.click("Cancel")
    expect spring.hold_on(spring.drums)?.is_acknowledged == true
    tab.click("Leaving East")
    tab.click("We had to leave")
    expect tab.is_visible("On the way to South") and not tab.is_visible("Hold at East")
  })
}

test "a check-in moves a troupe one step, whatever the network does" with scenarios, test_tabs {
  play(() => {
    spring = under_way()
    tab = spring.open(spring.drums.marshal, :marshal)
    tab.set_network(each(:lost_request(1), :lost_reply(1), :repeat(5s)))
    tab.click("Arrived at Gate")
    wait(45s)
    expect tab.is_visible("At Gate") and spring.progress(spring.drums).position == :at(0)
  })
}

test "a tap that arrives late doesn't move the troupe back" with scenarios, test_tabs {
  play(() => {
    spring = under_way()
    tab = spring.open(spring.drums.marshal, :marshal)
    tab.set_network(:late_request(3s))
    tab.click("Arrived at Gate")
    spring.arrive(spring.drums, "South")
    wait(4s)
    expect tab.has_text(css("body"), "Drums has already been reported farther along")
    expect spring.progress(spring.drums).position == :at(2)
  })
}

test "a marshal who is at the start can tell that a skip leads to the finish"
    with scenarios, test_tabs {
  play(() => {
    spring = under_way()
    _ = spring.admin.send(Server.stops.add(spring.id, StopDetails { name: "Gate" }))
    tab = spring.open(spring.drums.marshal, :marshal)
    tab.click("Missed a check-in?")
    expect tab.texts(css("details button")).last() == "Skip to Gate (stop 7)"
    tab.click("Skip to Gate (stop 7)")
    expect tab.is_visible("Is Drums at Gate (stop 7)?")
    expect tab.is_visible("That skips 6 stops, and can't be undone.")
  })
}

test "whatever the temples are called, no two skips read alike, and each goes where it says" (
  seed: sim.Seed,
) with scenarios, test_tabs {
  play(() => {
    spring = under_way()
    var rng = random.new(seed)
    names: List<Name> = ["Gate", "East", "Home"]
    for _ in 0..4 {
      _ = spring.admin.send(Server.stops.add(spring.id, StopDetails { name: names[rng.below(3)] }))
    }

    tab = spring.open(spring.drums.marshal, :marshal)
    tab.click("Missed a check-in?")
    labels = tab.texts(css("details button"))
    expect labels.size == 9 and Set.of(labels).size == 9

    var questions = Set<Text>()
    for label in labels {
      tab.click(label)
      questions.add(tab.name_of(role(:dialog)))
      tab.click("Cancel")
    }

    expect questions.size == 9
    choice = rng.below(9)
    tab.click(labels[choice])
    tab.click("We're there")
    expect spring.progress(spring.drums).position == :at(choice + 1)
  })
}

test "a temple's long name doesn't push a skip off a phone's screen" with scenarios, test_tabs {
  play(() => {
    spring = under_way()
    name: Name = "Kaiji Tianhou Temple by the Great Eastern Gate"
    _ = spring.admin.send(Server.stops.add(spring.id, StopDetails { name }))
    tab = spring.open(spring.drums.marshal, :marshal)
    tab.resize(390, 800)
    tab.click("Missed a check-in?")
    expect not tab.overflows_horizontally(css("html"))
  })
}
