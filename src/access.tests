import calls { Seen }
import server/access_test { Customer }
import server/scenarios { TestClient, anonymous }
import server/two_worlds
import ./account { joined, signed_in }
import ./board
import ./festival { under_way }
import ./holds
import ./main { play }
import ./model { Name }
import ./people { id_of, invited }
import ./processions { settings }
import ./reports
import ./stops { StopDetails }
import ./troupes { TroupeDetails }

// This fails if a user can see or change what's another's, or use what's only for staff. It finds
// each export by itself. If the app is meant to share
// something, list that here.
test "each route keeps users apart" with scenarios {
  set_time_limit(5m)
  access_test.run(play, set_up_users, [
    :shared("/_calls/account/join"),
    :shared("/_calls/reset/*"),
  ])
}

// The test above lets a `:shared` route send anything. This one plays a scene twice, changing only
// a secret, and fails if any route then sends an outsider something different. Copy it for each
// thing that your app hides, such as a private title or a bid.
test "only staff can tell what a member's email address is" with scenarios {
  set_time_limit(5m)
  two_worlds.run(play, worlds => {
    (admin, (bo, _)) = (signed_in("admin"), invited("bo"))
    _ = worlds.secretly_either(
      owner: admin,
      outsiders: [bo, anonymous()],
      () => admin.post_call(Server.people.invite("Ann", "ann@example.com", :member)),
      () => admin.post_call(Server.people.invite("Ann", "amy@example.com", :member)),
    )
  })
}

test "a stranger can't tell that a troupe has moved" with scenarios {
  set_time_limit(5m)
  two_worlds.run(play, worlds => {
    (spring, stranger) = (under_way(), joined("mal"))
    arriving = spring.drums.check_in(:arrived(spring.stop_id("South")))
    _ = worlds.secretly(
      owner: spring.drums.marshal,
      outsiders: [stranger, anonymous()],
      () => spring.drums.marshal.post_call(arriving),
    )
  })
}

// List what a lower role may use after `except`, so that a route that's added later is refused too.
const only_for_admins = """
  /_calls/people/* except /_calls/people/list /_calls/people/invite /_calls/people/withdraw
  /_calls/people/set_disabled
  """

// This is called for each of two users, on one server. If the test can't make an export work, it
// prints a line to add here, and a release waits for that.
fn set_up_users(name: Str) -> Customer {
  (user, signed_out, admin) = (joined(name), joined("old-{name}"), signed_in("admin"))
  expect signed_out.post("/_calls/sign_out", "").status() == 204
  ((clerk, _), (leaver, leaver_id)) =
    (invited("clerk-{name}", :coordinator), invited("left-{name}", :coordinator))
  give_procession(admin, user, name, leaver_id)
  Customer {
    people: [user],
    staff: [copy admin, copy clerk],  // They may see every user's data.
    staff_only: [
      "/_calls/people/*", "/_calls/processions/create", "/_calls/processions/update",
      "/_calls/processions/set_phase", "/_calls/processions/delete", "/_calls/rehearsal/*",
      "/_calls/holds/issue", "/_calls/holds/accept_suggestion", "/_calls/holds/release",
      "/_calls/stops/*", "/_calls/troupes/*",
    ],
    refused: [(signed_out, "/_calls/account/my_name"), (clerk, only_for_admins)],
    leavers: [(leaver, admin.new_call(Server.people.set_disabled(leaver_id, true)))],
  }
}

// Makes the user a marshal in a procession of their own, and has them send each kind of report.
fn give_procession(admin: TestClient, marshal: TestClient, user_name: Str, host_id: Text) {
  name = Name.of(user_name) else panic("not a name")
  id = admin.send(Server.processions.create(settings(name)))
  route = List.filled_by(4, _ => admin.send(Server.stops.add(id, StopDetails { name, host_id })))
  details = TroupeDetails { name, marshal_id: id_of(admin, user_name) }
  troupe_id = admin.send(Server.troupes.add(id, details))
  summary = marshal.send(Server.board.get(id)).summary
  admin.send(Server.processions.set_phase(Seen.of(summary), :under_way))

  marshal.send(Server.reports.check_in(troupe_id, :arrived(route[1])))
  admin.send(Server.holds.issue(troupe_id, route[1], ""))
  troupe = copy marshal.send(Server.board.get(id)).troupes[0]
  marshal.send(Server.holds.acknowledge(troupe_id, troupe.hold?.id else panic("it's held")))
  marshal.send(Server.reports.mark_rites(troupe_id, Seen.of(troupe.progress), false))
}
