// Changing screens with no signal.
import test_tabs { BrowserTab, css }
import server/scenarios { wait }
import ./everyone { strung_out }
import ./expected { coming }
import ./main { play }

fn is_marked_out_of_date(tab: BrowserTab) -> Bool {
  tab.screen().contains("couldn't be brought up to date")
}

fn board_times(tab: BrowserTab) -> List<Text> {
  tab.texts(css("td .expected")) + tab.texts(css(".last-expected strong"))
}

test "times count on across screens, which say that they're out of date until they catch up"
    with scenarios, test_tabs {
  set_time_limit(2m)
  play(() => {
    spring = strung_out()
    phone = spring.host.open_tab("/processions/{spring.id}/temple")
    phone.resize(390, 800)
    phone.set_network(:offline)
    wait(30m + 20s)
    expect is_marked_out_of_date(phone) and not phone.is_visible("Dismiss")

    phone.click("Board")
    wait(10s)
    expect board_times(phone) == [
      "Expected at South at 10:03",
      "Expected at East at 09:43",
      "Expected at East at 09:53",
      "11:08",
    ]
    expect phone.is_visible("Overdue: Drums and Lions") and is_marked_out_of_date(phone)

    wait(10m - 10s)
    phone.back()
    wait(10s)
    expect coming(phone) == ["Drums: 10:13", "Lions: 10:18", "Chair: 10:28"]
    expect is_marked_out_of_date(phone)
    phone.forward()
    wait(10s)
    expect board_times(phone) == [
      "Expected at South at 10:13",
      "Expected at East at 09:53",
      "Expected at East at 10:03",
      "11:18",
    ]
    expect is_marked_out_of_date(phone)

    spring.arrive(spring.lions, "East")
    phone.set_network(:ok)
    wait(10s)
    expect phone.is_visible("Overdue: Drums") and not is_marked_out_of_date(phone)
  })
}

test "no notice covers a phone's bottom bar" with scenarios, test_tabs {
  play(() => {
    spring = strung_out()
    phone = spring.drums.marshal.open_tab("/processions/{spring.id}/marshal")
    phone.resize(390, 800)
    phone.set_network(:offline)
    wait(1m)
    expect is_marked_out_of_date(phone)
    phone.click("Leaving East")
    wait(1m)
    expect phone.screen().contains("The server can't be reached.")

    bar = phone.bounding_box(css("header nav"))
    expect not phone.bounding_boxes(css("#notices, .out-of-date")).any(box => box.overlaps(bar))
  })
}
