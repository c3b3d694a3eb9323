import test_tabs { css }
import server/scenarios
import ./account { signed_in }
import ./main { play }

test "a rehearsal opens with one suggested wait, and one gap behind rites"
    with scenarios, test_tabs {
  play(() => {
    tab = signed_in("admin").open_tab("/")
    tab.click("Try a rehearsal")
    expect tab.texts(css(".figures dd")) == ["6 stops", "2", "0 of 7", "1 stop"]
    expect tab.texts(css(".wait h3"))
      == ["Herald Gongs should wait at Bao'an Temple", "A gap is open behind Eight Generals"]
  })
}
