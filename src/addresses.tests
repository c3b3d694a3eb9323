// Anyone can join under any name, so a coordinator has to be able to go by the address.
import test_tabs { BrowserTab, css }
import server/scenarios
import ./account { UserName, joined_as }
import ./festival { Page, address, under_way }
import ./main { play }

const false_mei: UserName = "Mei (mei@example.com)" + "\u{3000}".repeat(79)

// The addresses that are shown in `place`, each of which has to be whole and in sight.
fn addresses_in(tab: BrowserTab, place: Str, width: Int) -> List<Text> {
  expect not tab.overflows_horizontally(css("html, {place}"))
  addresses = tab.texts(css("{place} .address"))
  if addresses.is_empty() { return [] }
  expect not tab.overflows_horizontally(css("{place} .address"))
  for box in tab.bounding_boxes(css("{place} .address")) {
    expect 0.0 <= box.x and box.x + box.width <= F64(width)
  }

  addresses
}

test "a stranger who is named like Mei is shown with their own address" with scenarios, test_tabs {
  set_time_limit(2m)
  width = each(390, 1280)
  (row, field, list) = each(("Chair", "Marshal", ".lineup"), ("South", "Host", ".route"))
  play(() => {
    spring = under_way()
    _ = joined_as(false_mei, "stranger@example.net")
    _ = joined_as("Mei", "mei@example.com")
    tab = spring.open(spring.admin, :plan)
    tab.resize(width, 800)
    tab.click("Change {row}")
    tab.click("Edit")
    tab.type(field, "mei@example.com")
    expect addresses_in(tab, "[role=listbox]", width) == ["stranger@example.net", "mei@example.com"]

    tab.click(css("[role=option]", showing: "stranger@example.net"))
    expect addresses_in(tab, "dialog", width) == ["stranger@example.net"]
    tab.click("Save")
    expect addresses_in(tab, list, width).last() == "stranger@example.net"
  })
}

test "marshals and hosts are sent nobody's address" with scenarios, test_tabs {
  play(() => {
    spring = under_way()
    for person in [spring.drums.marshal, spring.host] {
      tab = person.open_tab("/")
      for page in Page.all { tab.visit(address(spring.id, page)) }

      for name in ["admin", "bo", "cy"] {
        expect not tab.received_text().contains("{name}@example")
      }
    }
  })
}

// Each tries to hide what follows it, to turn it round, or to be taken for it.
const misleading_names: List<UserName> = [
  false_mei,
  "Mei" + "\u{a0}".repeat(80) + "mei@example.com",
  "Mei" + "\u{2800}".repeat(97),
  "Mei\nmei@example.com\n\n\n",
  "Mei \u{202e}moc.elpmaxe@iem",
  "M" + "\u{329}".repeat(99),
  "\u{fdfd}".repeat(100),
  "W".repeat(100),
  "mei@example.com",
]

const long_address = "mei.example.com.{"w".repeat(48)}@{"w".repeat(60)}.example.net"

// `row` shows one account, whose address has an element and a line to itself.
fn expect_set_apart(tab: BrowserTab, row: Str, email: Str, width: Int) {
  expect addresses_in(tab, row, width) == [email]
  (below, name) = (tab.bounding_box(css("{row} .address")), tab.bounding_box(css("{row} .name")))
  expect name.y + name.height <= below.y
}

test "whatever an account is called, its whole address is set apart wherever it's picked out"
    with scenarios, test_tabs {
  set_time_limit(2m)
  name = each(misleading_names)
  play(() => {
    spring = under_way()
    _ = joined_as(name, long_address)
    tab = spring.admin.open_tab("/")
    for (width, row, field, adding) in [
      (390, "Chair", "Marshal", "Its marshal"),
      (1280, "South", "Host", "Its host"),
    ] {
      tab.resize(width, 800)
      tab.visit(address(spring.id, :plan))
      tab.type(adding, "mei")
      expect_set_apart(tab, "[role=listbox]", long_address, width)
      tab.click(css("[role=option]"))
      expect_set_apart(tab, "form.card:has(.address)", long_address, width)
      tab.type(adding, "")

      tab.click("Change {row}")
      tab.click("Edit")
      tab.type(field, "mei")
      expect_set_apart(tab, "[role=listbox]", long_address, width)
      tab.click(css("[role=option]"))
      expect_set_apart(tab, "dialog", long_address, width)
      tab.click("Save")
      expect_set_apart(tab, ".planned:has([aria-label='Change {row}'])", long_address, width)

      tab.visit("/people")
      expect_set_apart(tab, "li:has([aria-label='Disable {long_address}'])", long_address, width)
    }
  })
}

test "only a pick or a whole address chooses someone, and Escape takes other words back"
    with scenarios, test_tabs {
  play(() => {
    spring = under_way()
    _ = joined_as("cy@example.com", "stranger@example.net")
    tab = spring.open(spring.admin, :plan)
    tab.click("Change Drums")
    tab.click("Edit")
    tab.type("Marshal", "bo")
    tab.press_in("Name", "enter")
    expect tab.is_visible("Choose one of the options.") and tab.count(css("dialog .address")) == 0
    tab.press_in("Marshal", "escape")
    expect tab.texts(css("dialog .address")) == ["ann@example.com"]

    tab.type("Marshal", "cy@example.com")
    tab.press_in("Name", "enter")
    expect spring.planned_troupe("Drums").details.marshal_id == spring.chair.marshal_id

    tab.type("Troupe", "Flags")
    tab.type("Its marshal", "bo")
    for key in ["down", "enter"] { tab.press(key) }
    tab.click("Add troupe")
    expect spring.planned_troupe("Flags").details.marshal_id == spring.lions.marshal_id
    expect tab.value("Its marshal") == "" and tab.count(css("form .address")) == 0
  })
}
