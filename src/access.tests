import calls { Seen }
import server/access_test { Customer }
import server/scenarios { TestClient, anonymous }
import server/two_worlds
import ./account { joined, signed_in }
import ./board
import ./everyone
import ./festival { edited, settings, time_of, under_way }
import ./holds
import ./logs
import ./main { play }
import ./model { Name }
import ./people { id_of, invited }
import ./processions { Settings }
import ./rehearsal
import ./reports
import ./stops { StopDetails }
import ./troupes { TroupeDetails }

// This fails if a user can see or change what's another's, or use what's only for staff. It finds
// each export by itself. If the app is meant to share
// something, list that here.
test "each route keeps users apart" with scenarios {
  set_time_limit(5m)
  access_test.run(play, set_up_users, [
    :shared("/_calls/account/join"),
    :shared("/_calls/reset/*"),
  ])
}

// The test above lets a `:shared` route send anything. This one plays a scene twice, changing only
// a secret, and fails if any route then sends an outsider something different. Copy it for each
// thing that your app hides, such as a private title or a bid.
test "only staff can tell what a member's email address is" with scenarios {
  set_time_limit(5m)
  two_worlds.run(play, worlds => {
    (admin, (bo, _)) = (signed_in("admin"), invited("bo"))
    rehearsed = admin.send(Server.board.get(rehearsal_with_hold(admin)))
    _ = worlds.secretly_either(
      owner: admin,
      outsiders: [bo, anonymous()],
      () => admin.post_call(Server.people.invite("Ann", "ann@example.com", :member)),
      () => admin.post_call(Server.people.invite("Ann", "amy@example.com", :member)),
    )

    for outsider in [bo, anonymous()] { pry(outsider, rehearsed) }
  })
}

test "a stranger can't tell that a troupe has moved" with scenarios {
  set_time_limit(5m)
  two_worlds.run(play, worlds => {
    (spring, stranger) = (under_way(), joined("mal"))
    arriving = spring.drums.check_in(:arrived(spring.stop_id("South")))
    _ = worlds.secretly(
      owner: spring.drums.marshal,
      outsiders: [stranger, anonymous()],
      () => spring.drums.marshal.post_call(arriving),
    )

    for outsider in [stranger, anonymous()] {
      _ = outsider.post_call(Server.logs.of_troupe(spring.id, spring.drums.id))
      _ = outsider.post_call(Server.logs.at_stop(spring.id, spring.stop_id("South")))
    }
  })
}

test "marshals and hosts can't tell that someone's account has been disabled" with scenarios {
  set_time_limit(5m)
  name = each("bo", "hui")

  // The outsiders would sign in with that person's own password, which is meant to tell.
  two_worlds.run(play, except: ["POST /_calls/account/sign_in"], worlds => {
    spring = under_way()
    spring.arrive(spring.drums, "Gate")
    _ = spring.hold_at(spring.drums, "Gate")
    shown = spring.saved_board()
    outsiders = [
      spring.chair.marshal,
      if name == "bo" { spring.host } else { spring.lions.marshal },
    ]
    disabling = Server.people.set_disabled(id_of(spring.admin, name), true)
    _ = worlds.secretly(
      owner: spring.admin,
      outsiders: outsiders,
      () => spring.admin.post_call(disabling),
    )
    for outsider in outsiders { pry(outsider, shown) }
  })
}

// Mal is a stranger, and Ann and Hui have parts in another procession, which they go on seeing.
test "nobody without a part in a procession can tell that it exists" with scenarios {
  set_time_limit(5m)
  two_worlds.run(play, worlds => {
    (spring, stranger) = (under_way(), joined("mal"))
    outsiders = [stranger, spring.drums.marshal, spring.host, anonymous()]
    secret = worlds.secretly(
      owner: spring.admin,
      outsiders: outsiders,
      () => spring.admin.post_call(Server.board.get(rehearsal_with_hold(spring.admin))),
    )

    hidden = Server.board.get("").result_in(secret.body) else panic("the reply is a board")
    for outsider in outsiders { pry(outsider, hidden) }
  })
}

// Returns the id of a new rehearsal, whose first troupe is held at stop 7.
fn rehearsal_with_hold(admin: TestClient) -> Text {
  id = admin.send(Server.rehearsal.create())
  shown = admin.send(Server.board.get(id))
  admin.send(Server.holds.accept_suggestion(shown.troupes[0].id, shown.stops[7].id))
  id
}

// Sends the calls whose arguments have to agree with each other, which two_worlds can't make up.
fn pry(outsider: TestClient, shown: board.Board) {
  (summary, troupe) = (shown.summary, shown.troupes[0])
  hold = troupe.hold else panic("it's held")
  (hold_id, stop_id) = (hold.id, shown.stops[hold.stop].id)
  renaming = edited(summary.settings, it => { it.name = "Mine" })
  _ = outsider.post_call(Server.processions.update(summary.id, renaming))
  _ = outsider.post_call(Server.logs.of_troupe(summary.id, troupe.id))
  _ = outsider.post_call(Server.logs.at_stop(summary.id, stop_id))
  _ = outsider.post_call(Server.everyone.hold(summary.id, ""))
  _ = outsider.post_call(Server.everyone.release(summary.id, [hold_id]))
  for call in [
    Server.reports.check_in(troupe.id, :left(stop_id), hold_id),
    Server.reports.mark_rites(troupe.id, Seen.of(troupe.progress), true),
    Server.holds.acknowledge(troupe.id, hold_id),
    Server.holds.issue(troupe.id, stop_id, ""),
    Server.holds.accept_suggestion(troupe.id, stop_id),
    Server.holds.release(troupe.id, hold_id),
    Server.stops.move(summary.id, stop_id, none),
    Server.processions.set_phase(Seen.of(summary), :finished),
    Server.processions.delete(Seen.of(summary)),
  ] {
    _ = outsider.post_call(call)
  }
}

// List what a lower role may use after `except`, so that a route that's added later is refused too.
const only_for_admins = """
  /_calls/people/* except /_calls/people/list /_calls/people/invite /_calls/people/withdraw
  /_calls/people/set_disabled
  """

// This is called for each of two users, on one server. If the test can't make an export work, it
// prints a line to add here, and a release waits for that.
fn set_up_users(name: Str) -> Customer {
  (user, signed_out, admin) = (joined(name), joined("old-{name}"), signed_in("admin"))
  expect signed_out.post("/_calls/sign_out", "").status() == 204
  ((clerk, _), (leaver, leaver_id)) =
    (invited("clerk-{name}", :coordinator), invited("left-{name}", :coordinator))
  give_procession(admin, user, name, leaver_id)
  Customer {
    people: [user],
    staff: [copy admin, copy clerk],  // They may see every user's data.
    staff_only: [
      "/_calls/people/*", "/_calls/processions/create", "/_calls/processions/update",
      "/_calls/processions/set_phase", "/_calls/processions/delete", "/_calls/rehearsal/*",
      "/_calls/holds/issue", "/_calls/holds/accept_suggestion", "/_calls/holds/release",
      "/_calls/everyone/*", "/_calls/stops/*", "/_calls/troupes/*",
    ],
    refused: [(signed_out, "/_calls/account/my_name"), (clerk, only_for_admins)],
    leavers: [(leaver, admin.new_call(Server.people.set_disabled(leaver_id, true)))],
  }
}

// Makes the user a marshal in a procession of their own, and has them send each kind of report.
fn give_procession(admin: TestClient, marshal: TestClient, user_name: Str, host_id: Text) {
  name = Name.of(user_name) else panic("not a name")
  spare_id =
    admin.send(Server.processions.create(Settings { ..settings(name), start: time_of("09:00") }))
  _ = admin.send(Server.stops.add(spare_id, StopDetails { name }))
  admin.send(Server.stops.remove(spare_id, Seen.of(admin.send(Server.stops.list(spare_id))[0])))
  admin.send(Server.processions.delete(Seen.of(admin.send(Server.board.get(spare_id)).summary)))

  id = admin.send(Server.processions.create(settings(name)))
  route = List.filled_by(6, _ => admin.send(Server.stops.add(id, StopDetails { name, host_id })))
  admin.send(Server.stops.move(id, route[5], route[4]))
  unhosting = edited(StopDetails { name, host_id }, it => { it.host_id = none })
  _ = admin.send(Server.stops.update(id, route[5], unhosting))
  details = TroupeDetails { name, marshal_id: id_of(admin, user_name) }
  troupe_id = admin.send(Server.troupes.add(id, details))

  // This one never checks in, so a wait is suggested for the first.
  _ = admin.send(Server.troupes.add(id, TroupeDetails { name }))
  summary = marshal.send(Server.board.get(id)).summary
  admin.send(Server.processions.set_phase(Seen.of(summary), :under_way))

  marshal.send(Server.reports.check_in(troupe_id, :arrived(route[0])))
  marshal.send(Server.reports.check_in(troupe_id, :left(route[0])))
  admin.send(Server.holds.issue(troupe_id, route[1], ""))
  first_hold = marshal.send(Server.board.get(id)).troupes[0].hold?.id else panic("it's held")
  admin.send(Server.holds.release(troupe_id, first_hold))

  marshal.send(Server.reports.check_in(troupe_id, :arrived(route[1])))
  admin.send(Server.holds.accept_suggestion(troupe_id, route[1]))
  troupe = copy marshal.send(Server.board.get(id)).troupes[0]
  marshal.send(Server.holds.acknowledge(troupe_id, troupe.hold?.id else panic("it's held")))
  marshal.send(Server.reports.mark_rites(troupe_id, Seen.of(troupe.progress), false))
  _ = marshal.send(Server.logs.of_troupe(id, troupe_id))
  _ = marshal.send(Server.logs.at_stop(id, route[1]))
}
