import test_tabs { css }
import server/scenarios
import ./account { signed_in }
import ./festival { confirm_hold, held, not_held }
import ./main { play }

test "a rehearsal opens with one suggested wait, and one gap behind rites"
    with scenarios, test_tabs {
  play(() => {
    tab = signed_in("admin").open_tab("/")
    tab.click("Try a rehearsal")
    expect tab.texts(css(".figures dd")) == ["6 stops", "2", "0 of 7", "1 stop"]
    expect tab.texts(css(".wait h3"))
      == ["Herald Gongs should wait at Bao'an Temple", "A gap is open behind Eight Generals"]
  })
}

test "holding everyone in a rehearsal passes over the troupe that's performing rites"
    with scenarios, test_tabs {
  play(() => {
    tab = signed_in("admin").open_tab("/")
    tab.click("Try a rehearsal")
    tab.click("Hold everyone")
    confirm_hold(tab, "")
    expect tab.is_visible("6 troupes were newly held. 1 couldn't be held.")
    expect tab.is_visible("0 of 6 holds acknowledged")
    expect not_held(tab) == ["Not held: Eight Generals"]
    expect held(tab).has("Golden Lions is held at City God Temple")
    expect held(tab).has("Mazu's Chair is held at God of War Temple")

    tab.click("Release everyone")
    tab.click("Release them")
    expect tab.is_visible("6 holds were released.")
    expect tab.is_visible("Herald Gongs should wait at Bao'an Temple")
  })
}

test "README.md's example goes as it says" with scenarios, test_tabs {
  play(() => {
    tab = signed_in("admin").open_tab("/")
    tab.click("Try a rehearsal")
    expect tab.is_visible("Herald Gongs should wait at Bao'an Temple")
    expect tab.is_visible("Golden Lions is 3 stops behind.")
    tab.click(css("button", text: "Issue hold"))
    expect held(tab) == ["Herald Gongs is held at Bao'an Temple"]

    tab.click("Check in")
    expect tab.is_visible("Hold at Bao'an Temple")
    tab.click("We'll wait")
    for press in [
      "Arrived at City God Temple",
      "Leaving City God Temple",
      "Arrived at Altar of Heaven",
    ] {
      tab.click(press)
    }

    tab.click("Board")
    expect tab.is_visible("1 of 1 hold acknowledged")
    expect tab.is_visible("Golden Lions is 1 stop behind. That's within the allowed gap.")
    tab.click(css("button", text: "Release"))
    expect held(tab) == [] and tab.is_visible("Golden Lions should wait at Altar of Heaven")
  })
}
