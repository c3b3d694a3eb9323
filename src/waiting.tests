// What's been sent can't be called back, so nothing offers to while it waits for the server.
import test_tabs { BrowserTab, css }
import server/scenarios { wait }
import ./everyone { all_held, held, open_board, saved_board }
import ./main { play }

const warning = "This has been sent, and can't be called back."

test "releasing everyone can be canceled until it's confirmed, and then says that it can't"
    with scenarios, test_tabs {
  play(() => {
    spring = all_held()
    (office, before) = (open_board(spring.admin, spring), saved_board(spring))
    office.click("Release everyone")
    expect not office.is_visible(warning)
    office.click("Cancel")
    expect not office.is_visible("Release them") and saved_board(spring) == before

    office.click("Release everyone")
    office.set_network(:offline)
    office.click("Release them")
    expect office.is_disabled("Cancel") and office.is_visible(warning)
    wait(15s)
    expect office.is_disabled("Cancel") and office.is_visible(warning)

    office.set_network(:ok)
    wait(3s)
    expect office.is_visible("3 holds were released.") and held(office) == []
    expect not office.is_visible(warning)
  })
}
