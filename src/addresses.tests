// Anyone can join under any name, so a coordinator has to be able to go by the address.
import test_tabs { BrowserTab, css }
import server/scenarios { anonymous, checkpoint }
import ./account { UserName, mailed_code_at }
import ./festival { under_way }
import ./main { play }

fn join_as(name: UserName, email: Text) {
  since = checkpoint()
  anonymous().send(Server.account.join(name, email, "a-password", none))
  anonymous().send(Server.account.join(name, email, "a-password", mailed_code_at(email, since)))
}

const false_mei: UserName = "Mei (mei@example.com)" + "\u{3000}".repeat(79)

// The addresses that are shown in `place`, each of which has to be whole and in sight.
fn addresses_in(tab: BrowserTab, place: Str, width: Int) -> List<Text> {
  expect not tab.overflows_horizontally(css("html, {place}"))
  addresses = tab.texts(css("{place} .address"))
  if addresses.is_empty() { return [] }
  expect not tab.overflows_horizontally(css("{place} .address"))
  for box in tab.bounding_boxes(css("{place} .address")) {
    expect 0.0 <= box.x and box.x + box.width <= F64(width)
  }

  addresses
}

test "a stranger who is named like Mei is shown with their own address" with scenarios, test_tabs {
  set_time_limit(2m)
  width = each(390, 1280)
  (row, field, list) = each(("Chair", "Marshal", ".lineup"), ("South", "Host", ".route"))
  play(() => {
    spring = under_way()
    join_as(false_mei, "stranger@example.net")
    join_as("Mei", "mei@example.com")
    tab = spring.admin.open_tab("/processions/{spring.id}/plan")
    tab.resize(width, 800)
    tab.click("Change {row}")
    tab.click("Edit")
    tab.type(field, "mei@example.com")
    expect addresses_in(tab, "[role=listbox]", width) == ["stranger@example.net", "mei@example.com"]

    tab.click(css("[role=option]", showing: "stranger@example.net"))
    expect addresses_in(tab, "dialog", width) == ["stranger@example.net"]
    tab.click("Save")
    expect addresses_in(tab, list, width).last() == "stranger@example.net"
  })
}

test "marshals and hosts are sent nobody's address" with scenarios, test_tabs {
  play(() => {
    spring = under_way()
    for person in [spring.drums.marshal, spring.host] {
      tab = person.open_tab("/")
      for screen in ["", "/marshal", "/temple", "/log", "/plan"] {
        tab.visit("/processions/{spring.id}{screen}")
      }

      for name in ["admin", "bo", "cy"] {
        expect not tab.received_text().contains("{name}@example")
      }
    }
  })
}
