import test_tabs { css }
import server/scenarios
import ./account { signed_in }
import ./festival { planned, under_way }
import ./main { play }
import ./people { invited }
import ./processions

test "a coordinator plans a procession from nothing, and starts it" with scenarios, test_tabs {
  play(() => {
    (ann, _) = invited("ann")
    tab = signed_in("admin").open_tab("/")
    tab.click("New procession")
    tab.type("Name", "Spring")
    tab.type("Date", "2027-04-29")
    tab.click("Create")
    for name in ["Gate", "大天后宮"] {
      tab.type("Temple", name)
      tab.click("Add stop")
    }

    tab.click("Start the procession")
    expect tab.is_visible("Add at least two stops and a troupe first.")
    tab.type("Troupe", "Drums")
    tab.type("Its marshal", "an")
    tab.click(css("[role=option]", showing: "ann@example.com"))
    tab.click("Add troupe")
    expect tab.texts(css(".route b")) == ["Gate", "大天后宮"]
    expect tab.texts(css(".lineup small")) == ["ann"]
    tab.click("Start the procession")
    expect ann.send(Server.processions.list())[0].phase is :under_way
  })
}

test "a coordinator edits the route, the marching order and the allowed gap"
    with scenarios, test_tabs {
  play(() => {
    spring = planned()
    tab = spring.open(spring.admin, :plan)
    tab.click("Change West")
    tab.click("Remove")
    tab.click("Remove it")
    tab.click("Change South")
    tab.click("Edit")
    expect tab.value("Host") == "hui@example.com"
    tab.type("Name", "Harbor")
    tab.type("Host", "")
    tab.click("Save")
    expect tab.texts(css(".route b")) == ["Gate", "East", "Harbor", "North", "Home"]
    expect spring.host.send(Server.processions.list()).is_empty()

    tab.click("Move Drums")
    tab.press("down")
    tab.press("enter")
    expect spring.lineup_names() == ["Lions", "Drums", "Chair"]

    tab.click("Settings")
    tab.type("Allowed gap, in stops", "-1")
    tab.click("Save")
    expect tab.is_visible("Choose from 0 to 20 stops.")
    tab.type("Allowed gap, in stops", "3")
    tab.click("Save")
    expect tab.is_visible("Monday, March 1, 2027 · Allowed gap: 3 stops")
  })
}

test "a coordinator finishes a procession and deletes it" with scenarios, test_tabs {
  play(() => {
    spring = under_way()
    tab = spring.open(spring.admin, :plan)
    tab.click("Finish the procession")
    tab.click("Finish")
    tab.click("Delete")
    tab.click("Delete it")
    expect tab.is_visible("There are no processions yet.")
  })
}
