// A fresh decision takes effect, even after one just like it lost its replies. A retry of one
// decision is saved only once.
import test_server { every_time }
import test_tabs { BrowserTab, css }
import server/scenarios { wait }
import ./account { signed_in }
import ./everyone
import ./festival {
  Festival, Page, address, all_held, all_three_held, confirm_hold, doubt, held, lose_replies,
  strung_out,
}
import ./holds
import ./main { play }
import ./people { id_of, invited }
import ./processions
import ./troupes
import ./stops

fn speaks_of_earlier_try(tab: BrowserTab) -> Bool {
  tab.screen().contains("earlier try") or tab.screen().contains(doubt)
}

test "holding everyone again works after a try whose replies were lost" with scenarios, test_tabs {
  message = each("", "Rain.")
  play(() => {
    spring = strung_out()
    office = spring.open(spring.admin, :board)
    office.click("Hold everyone")
    lose_replies(office, () => confirm_hold(office, message))
    office.click("Cancel")
    office.click("Release everyone")
    office.click("Release them")
    wait(20m)
    expect held(office) == []

    office.click("Hold everyone")
    confirm_hold(office, message)
    expect held(office) == all_three_held
    expect office.texts(css(".toast")) == ["3 troupes were newly held. ×"]
    expect not speaks_of_earlier_try(office)
  })
}

test "taking a suggestion again works after a try whose replies were lost"
    with scenarios, test_tabs {
  play(() => {
    spring = strung_out()
    spring.arrive(spring.drums, "West")
    office = spring.open(spring.admin, :board)
    lose_replies(office, () => office.click("Issue hold for Drums"))
    office.click("Release Drums")
    wait(20m)
    expect held(office) == []

    office.click("Issue hold for Drums")
    expect held(office) == ["Drums is held at West"]
    expect not speaks_of_earlier_try(office)
  })
}

test "a retry of holding everyone doesn't hold a troupe that has since been released"
    with scenarios, test_tabs {
  is_by_hand = each(false, true)
  play(() => {
    (spring, (deputy, _)) = (strung_out(), invited("di", :coordinator))
    office = spring.open(spring.admin, :board)
    office.click("Hold everyone")
    office.set_network(:lost_reply(every_time))
    confirm_hold(office, "")
    wait(10s)
    issued = spring.hold_ids()
    deputy.send(Server.holds.release(spring.lions.id, issued[1]))
    wait(if is_by_hand { 50s } else { 10s })
    office.set_network(:ok)
    if is_by_hand { office.click("Hold them") }
    wait(30s)
    expect not office.is_visible("Hold them")
    expect spring.hold_on(spring.lions) is none and spring.hold_ids() == [issued[0], issued[2]]
  })
}

test "releasing everyone again works after a try whose replies were lost"
    with scenarios, test_tabs {
  play(() => {
    spring = all_held()
    office = spring.open(spring.admin, :board)
    office.click("Release everyone")
    lose_replies(office, () => office.click("Release them"))
    office.click("Cancel")

    click_each(office, ["Hold everyone", "Hold them", "Release everyone", "Release them"])
    expect office.is_visible("3 holds were released.") and spring.hold_ids() == []
  })
}

test "creating the same procession again, after a try whose replies were lost, makes only one"
    with scenarios, test_tabs {
  play(() => {
    admin = signed_in("admin")
    tab = admin.open_tab("/")
    lose_replies(tab, () => create_fall(tab))
    tab.click("Cancel")
    create_fall(tab)
    listed = admin.send(Server.processions.list())
    expect listed.map(it => Text(it.settings.name)) == ["Fall"]
    expect tab.address() == address(listed[0].id, :plan)

    tab.type("Troupe", "Drums")
    click_each(tab, ["Add troupe", "Board"])
    expect tab.is_visible("The route hasn't been planned yet.")
    expect tab.texts(css(".figures dd")) == ["0 stops", "0", "0 of 1", "1 stop"]
    expect tab.count(css(".last-expected")) == 0
  })
}

fn create_fall(tab: BrowserTab) {
  tab.click("New procession")
  tab.type("Name", "Fall")
  tab.type("Date", "2027-10-01")
  tab.click("Create")
}

// Everything that can be undone, and then asked for again with the very same words.
table Decision    | page: Page? {
  hold_everyone   | :board
  hold_one        | :board
  take_suggestion | :board
  acknowledge     | :marshal
  finish          | :plan
  edit_settings   | :plan
  edit_stop       | :plan
  move_stop       | :plan
  edit_troupe     | :plan
  move_troupe     | :plan
  withdraw        | :plan
  promote         | none
  disable         | none
}

// Those with no page of the procession are made under People.
fn Decision.open_screen(self, spring: Festival) -> BrowserTab {
  if @page is some(page) {
    spring.open(spring.admin, page)
  } else {
    spring.admin.open_tab("/people")
  }
}

fn Decision.make(self, tab: BrowserTab) {
  match self {
    :hold_everyone => click_each(tab, ["Hold everyone", "Hold them"])
    :hold_one => click_each(tab, ["Hold Drums", "Issue the hold"])
    :take_suggestion => tab.click("Issue hold for Drums")
    :acknowledge => tab.click("We'll wait")
    :finish => click_each(tab, ["Finish the procession", "Finish"])
    :edit_settings => save(tab, ["Settings"], "Allowed gap, in stops", "3")
    :edit_stop => save(tab, ["Change North", "Edit"], "Stay, in minutes", "30")
    :move_stop => move_down(tab, "North")
    :edit_troupe => save(tab, ["Change Chair", "Edit"], "Kind", "Musicians")
    :move_troupe => move_down(tab, "Drums")
    :withdraw => click_each(tab, ["Change Drums", "Withdraw"])
    :promote => tab.click("Make bo@example.com coordinator")
    :disable => tab.click("Disable bo@example.com")
  }
}

fn click_each(tab: BrowserTab, targets: [Str]) {
  for target in targets { tab.click(target) }
}

fn save(tab: BrowserTab, opening: [Str], field: Str, text: Str) {
  click_each(tab, opening)
  tab.type(field, text)
  tab.click("Save")
}

fn move_down(tab: BrowserTab, name: Str) {
  tab.click("Move {name}")
  for key in ["down", "enter"] { tab.press(key) }
}

fn Decision.is_in_effect(self, spring: Festival) -> Bool {
  shown = spring.saved_board()
  bo = spring.admin.send(Server.people.list()).filter(it => it.name == "bo")[0]
  match self {
    :hold_everyone | :hold_one | :take_suggestion => spring.hold_on(spring.drums) is not none
    :acknowledge => spring.hold_on(spring.chair)?.is_acknowledged == true
    :finish => shown.summary.phase is :finished
    :edit_settings => shown.summary.settings.allowed_gap == 3
    :edit_stop => shown.stops[4].stay == 30
    :move_stop => shown.stops[5].name == "North"
    :edit_troupe => shown.troupes[2].kind is :musicians
    :move_troupe => spring.lineup_names() == ["Lions", "Drums", "Chair"]
    :withdraw => shown.troupes[0].is_withdrawn
    :promote => bo.role is :coordinator
    :disable => bo.is_disabled
  }
}

// This is done from another device, so the page only sees its result.
fn Decision.undo(self, spring: Festival) {
  (admin, id) = (spring.admin, spring.id)
  match self {
    :hold_everyone | :hold_one | :take_suggestion =>
      _ = admin.send(Server.everyone.release(id, spring.hold_ids()))
    :acknowledge => for marshal_id in [none, some(id_of(admin, "admin"))] {
      spring.change_troupe("Chair", it => { it.marshal_id = marshal_id })
    }
    :finish => spring.set_phase(:under_way)
    :edit_settings => spring.change_settings(it => { it.allowed_gap = 1 })
    :edit_stop => spring.change_stop("North", it => { it.stay = 5 })
    :move_stop => admin.send(Server.stops.move(id, spring.stop_id("Home"), none))
    :edit_troupe => spring.change_troupe("Chair", it => { it.kind = :sedan_chair })
    :move_troupe => admin.send(Server.troupes.move(spring.drums.id, spring.lions.id))
    :withdraw => admin.send(Server.troupes.set_withdrawn(spring.drums.id, false))
    :promote => admin.send(Server.people.set_role(id_of(admin, "bo"), :member))
    :disable => admin.send(Server.people.set_disabled(id_of(admin, "bo"), false))
  }
}

// A wait is suggested for Drums. Chair is held, and the coordinator is its marshal.
fn ready_to_decide() -> Festival {
  spring = strung_out()
  spring.arrive(spring.drums, "West")
  spring.change_troupe("Chair", it => { it.marshal_id = id_of(spring.admin, "admin") })
  _ = spring.hold_at(spring.chair, "Gate")
  spring
}

test "whatever was decided and undone, deciding it afresh takes effect" with scenarios, test_tabs {
  set_time_limit(2m)
  decision = each(Decision.all)
  play(() => {
    spring = ready_to_decide()
    tab = decision.open_screen(spring)
    lose_replies(tab, () => decision.make(tab))
    if tab.is_visible("Cancel") { tab.click("Cancel") }
    expect decision.is_in_effect(spring)
    decision.undo(spring)
    wait(1m)
    expect not decision.is_in_effect(spring)

    decision.make(tab)
    if decision is :finish {
      // The first press is stopped, to point out that someone else has reopened it.
      expect tab.screen().contains("this has changed since you opened it")
      decision.make(tab)
    }

    wait(5s)
    expect decision.is_in_effect(spring) and not tab.screen().contains("earlier try")
  })
}

test "whatever was decided and undone, the page's retries leave it undone"
    with scenarios, test_tabs {
  set_time_limit(2m)
  decision = each(Decision.all)
  play(() => {
    spring = ready_to_decide()
    tab = decision.open_screen(spring)
    tab.set_network(:lost_reply(every_time))
    decision.make(tab)
    wait(10s)
    expect decision.is_in_effect(spring)
    decision.undo(spring)
    wait(10s)
    tab.set_network(:ok)
    wait(30s)
    expect not decision.is_in_effect(spring)
  })
}
