// A fresh decision takes effect, even after one just like it lost its replies. A retry of one
// decision is saved only once.
import test_server { every_time }
import test_tabs { BrowserTab, css }
import server/scenarios { wait }
import ./everyone { all_three_held, confirm_hold, held, hold_ids, open_board, strung_out }
import ./holds { hold_on }
import ./main { play }
import ./people { invited }

pub const doubt = "This may or may not have been saved. Please check."

// The server saves what `press` sends, and the page gives up on hearing so.
pub fn lose_replies(tab: BrowserTab, press: fn()) {
  tab.set_network(:lost_reply(every_time))
  press()
  wait(1m)
  tab.set_network(:ok)
  wait(5s)
  expect tab.screen().contains(doubt)
}

fn speaks_of_earlier_try(tab: BrowserTab) -> Bool {
  tab.screen().contains("earlier try") or tab.screen().contains(doubt)
}

test "holding everyone again works after a try whose replies were lost" with scenarios, test_tabs {
  message = each("", "Rain.")
  play(() => {
    spring = strung_out()
    office = open_board(spring.admin, spring)
    office.click("Hold everyone")
    lose_replies(office, () => confirm_hold(office, message))
    office.click("Cancel")
    office.click("Release everyone")
    office.click("Release them")
    wait(20m)
    expect held(office) == []

    office.click("Hold everyone")
    confirm_hold(office, message)
    expect held(office) == all_three_held
    expect office.texts(css(".toast")) == ["3 troupes were newly held. ×"]
    expect not speaks_of_earlier_try(office)
  })
}

test "taking a suggestion again works after a try whose replies were lost"
    with scenarios, test_tabs {
  play(() => {
    spring = strung_out()
    spring.arrive(spring.drums, "West")
    office = open_board(spring.admin, spring)
    lose_replies(office, () => office.click("Issue hold for Drums"))
    office.click("Release Drums")
    wait(20m)
    expect held(office) == []

    office.click("Issue hold for Drums")
    expect held(office) == ["Drums is held at West"]
    expect not speaks_of_earlier_try(office)
  })
}

test "a retry of holding everyone doesn't hold a troupe that has since been released"
    with scenarios, test_tabs {
  is_by_hand = each(false, true)
  play(() => {
    (spring, (deputy, _)) = (strung_out(), invited("di", :coordinator))
    office = open_board(spring.admin, spring)
    office.click("Hold everyone")
    office.set_network(:lost_reply(every_time))
    confirm_hold(office, "")
    wait(10s)
    issued = hold_ids(spring)
    deputy.send(Server.holds.release(spring.lions.id, issued[1]))
    wait(if is_by_hand { 50s } else { 10s })
    office.set_network(:ok)
    if is_by_hand { office.click("Hold them") }
    wait(30s)
    expect not office.is_visible("Hold them")
    expect hold_on(spring, spring.lions) is none and hold_ids(spring) == [issued[0], issued[2]]
  })
}
