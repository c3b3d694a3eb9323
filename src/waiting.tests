// What's been sent can't be called back, so nothing offers to while it waits for the server.
import test_server { every_time }
import test_tabs { BrowserTab, becomes_true, css, open_tab }
import server/scenarios { wait }
import ./festival { address, all_held, doubt, held, strung_out }
import ./main { play }

const warning = "This is on its way, and can't be called back."

test "releasing everyone can be canceled until it's confirmed, and then says that it can't"
    with scenarios, test_tabs {
  play(() => {
    spring = all_held()
    (office, before) = (spring.open(spring.admin, :board), spring.saved_board())
    office.click("Release everyone")
    expect not office.is_visible(warning)
    office.click("Cancel")
    expect not office.is_visible("Release them") and spring.saved_board() == before

    office.click("Release everyone")
    office.set_network(:offline)
    office.click("Release them")
    expect office.is_disabled("Cancel") and office.is_visible(warning)
    wait(15s)
    expect office.is_disabled("Cancel") and office.is_visible(warning)

    office.set_network(:ok)
    wait(3s)
    expect office.is_visible("3 holds were released.") and held(office) == []
    expect not office.is_visible(warning)
  })
}

// How to fill in a form and send it. `way_out` is its button that leaves without sending.
data Form {
  screen: Text,
  opening: List<Text> = [],
  typing: List<(Text, Text)> = [],
  sending: Text,
  way_out: Text? = "Cancel",
}

const questions: List<Form> = [
  Form { screen: address("ID", :board), opening: ["Hold everyone"], sending: "Hold them" },
  Form { screen: address("ID", :board), opening: ["Release everyone"], sending: "Release them" },
  Form { screen: address("ID", :board), opening: ["Hold Drums"], sending: "Issue the hold" },
  Form { screen: address("ID", :plan), opening: ["Settings"], typing: renaming, sending: "Save" },
  Form {
    screen: address("ID", :plan),
    opening: ["Change South", "Edit"],
    typing: renaming,
    sending: "Save",
  },
  Form {
    screen: address("ID", :plan),
    opening: ["Change Drums", "Edit"],
    typing: renaming,
    sending: "Save",
  },
  Form {
    screen: "/",
    opening: ["New procession"],
    typing: [("Name", "Fall"), ("Date", "2027-10-01")],
    sending: "Create",
  },
]

const renaming: List<(Text, Text)> = [("Name", "Renamed")]

fn Form.fill_in(self, tab: BrowserTab) {
  for target in @opening { tab.click(target) }
  for (field, text) in @typing { tab.type(field, text) }
  expect not tab.is_visible(warning) and (@way_out is not some(button) or tab.is_enabled(button))
}

// Chair is held.
fn Form.open(self) -> BrowserTab {
  spring = strung_out()
  _ = spring.hold_at(spring.chair, "Gate")
  spring.admin.open_tab(@screen.replace("ID", spring.id))
}

test "no question can be closed while it waits, and each can once it has failed"
    with scenarios, test_tabs {
  set_time_limit(2m)
  (question, is_offline) = (each(questions), each(true, false))
  play(() => {
    tab = question.open()
    question.fill_in(tab)
    tab.set_network(if is_offline { :offline } else { :lost_reply(every_time) })
    tab.click(question.sending)
    for _ in 0..60 {
      if tab.count(css("form[aria-busy=true]")) == 0 { break }
      tab.press("escape")
      expect tab.is_disabled("Cancel") and tab.is_visible(warning)
      wait(1s)
    }

    expect tab.has_text(css("dialog"), if is_offline { "can't be reached" } else { doubt })
    expect not tab.is_visible(warning)
    tab.click("Cancel")
    expect tab.count(css("dialog")) == 0
  })
}

const member_forms: List<Form> = [
  Form {
    screen: address("ID", :plan),
    typing: [("Temple", "Pier")],
    sending: "Add stop",
    way_out: none,
  },
  Form {
    screen: address("ID", :plan),
    typing: [("Troupe", "Flags")],
    sending: "Add troupe",
    way_out: none,
  },
  Form {
    screen: "/people",
    typing: [("Their name", "Mei"), ("Their email", "mei@example.com")],
    sending: "Invite",
    way_out: none,
  },
  Form {
    screen: "/account",
    typing: [("Current password", "a-password"), ("New password", "another-password")],
    sending: "Change password",
    way_out: none,
  },
]

const visitor_forms: List<Form> = [
  Form {
    screen: "/",
    typing: [("Email", "admin@example.com"), ("Password", "a-password")],
    sending: "Sign in",
    way_out: "Create an account",
  },
  Form {
    screen: "/",
    opening: ["Create an account"],
    typing: [("Email", "mei@example.com"), ("Name", "Mei"), ("Password", "a-password")],
    sending: "Join",
    way_out: "Back",
  },
  Form {
    screen: "/forgot-password",
    typing: [("Email", "admin@example.com")],
    sending: "Send a link",
    way_out: none,
  },
  Form {
    screen: "/reset#code",
    typing: [("Password", "a-password")],
    sending: "Set password",
    way_out: none,
  },
]

test "every other form says that it can't be called back, for as long as it waits"
    with scenarios, test_tabs {
  set_time_limit(2m)
  form = each(member_forms + visitor_forms)
  play(() => {
    tab = if member_forms.has(form) { form.open() } else { open_tab(form.screen) }
    form.fill_in(tab)
    tab.set_network(:late_request(1s))
    tab.click(form.sending)
    expect tab.is_visible(warning) and (form.way_out is not some(button) or tab.is_disabled(button))
    wait(5s)
    expect not tab.is_visible(warning)
  })
}

// The page can't tell whether the call arrived, so it waits for as long as the outage lasts.
test "a question stays open through a long outage, and then says what happened"
    with scenarios, test_tabs {
  play(() => {
    spring = all_held()
    office = spring.open(spring.admin, :board)
    office.click("Release everyone")
    office.set_network(:lost_reply(1))
    office.click("Release them")
    office.set_network(:offline)
    wait(2m)
    office.press("escape")
    expect office.is_disabled("Cancel") and office.is_visible(warning)

    office.set_network(:ok)
    expect becomes_true(30s, () => office.is_visible("3 holds were released."))
  })
}

test "after a refusal, Cancel closes the question" with scenarios, test_tabs {
  play(() => {
    spring = strung_out()
    office = spring.open(spring.admin, :board)
    office.click("Hold Drums")
    spring.leave(spring.drums, "East")
    office.click("Issue the hold")
    expect office.is_visible("Drums can't wait at East from where it is now.")
    expect not office.is_visible(warning)
    office.click("Cancel")
    expect office.count(css("dialog")) == 0
  })
}

test "the allowed gap is changed from the board, after a refusal and through a short outage"
    with scenarios, test_tabs {
  play(() => {
    spring = strung_out()
    spring.arrive(spring.drums, "West")
    office = spring.open(spring.admin, :board)
    expect office.is_visible("Drums should wait at West")
    office.click("Change")
    office.type("Allowed gap, in stops", "21")
    office.click("Save")
    expect office.is_visible("Choose from 0 to 20 stops.") and office.is_enabled("Cancel")

    office.type("Allowed gap, in stops", "3")
    office.set_network(:offline)
    office.click("Save")
    office.press("escape")
    expect office.is_disabled("Cancel") and office.is_visible(warning)
    wait(10s)
    office.set_network(:ok)
    expect becomes_true(10s, () => office.count(css("dialog")) == 0)
    expect office.is_visible("The line is together. Nobody needs to wait.")
  })
}
