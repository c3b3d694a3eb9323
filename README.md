# Keeping the Procession Together

A board for a temple procession. It draws the troupes along their route, shows where gaps are opening, and suggests who should wait.

- **Coordinators** plan the route, its timetable and the marching order, set the allowed gap, and issue and release holds, singly or for everyone at once.
- **Marshals** check in from a phone on arriving and leaving, mark rites, and acknowledge holds.
- **Hosts** see who is at their temple, who is coming next and when, and who has yet to pass.

All of them can read the **Log** of arrivals and departures, one troupe or one temple at a time. The board and a marshal's screen mark a troupe **Overdue** once it's more than 15 minutes past due.

**Hold everyone** stops the procession for an ambulance or a storm, and the board counts the marshals' acknowledgements. It passes over a troupe that's performing rites, hasn't checked in or has only the last stop left, and says how many those are. While any of its holds stands, the board names each troupe that's **Not held**, unless it has withdrawn or reached the last stop. Their marshals have to be told another way. **Release everyone** ends the holds that stood when it was pressed.

Expected times come from the planned minutes, and don't learn the day's pace. If the procession is running slow, a coordinator can lengthen the walks and stays in the plan. Times are shown in Taiwan time and go by the server's clock. A page that has lost its connection says so on every screen, and counts on from the last reports that it had.

Rites that are marked on the road stay marked when the troupe arrives at the stop that it was heading for. The app can't tell those from a roadside rite that the marshal forgot to end, so it keeps both, and suggests no wait until the marshal ends them or the troupe moves on.

Anyone can join under any name, so go by the address that the plan shows under each marshal and host.

There are two known limits:
- "Last report" and a hold's "issued" go by the device's clock, so they're wrong if that is.
- If two coordinators change the same marshal or host at once, the second is shown the other's choice as an account's id, and not a name.

NOTES.md has the rules.

## Starting it

    ADMIN_EMAIL=you@example.com ADMIN_PASSWORD=a-long-password stet run --watch

That needs Node 22.15 or later. Open http://127.0.0.1:8081, sign in, and press **Try a rehearsal** for a made-up procession in which you play every part.

Anyone can join, with a code that's mailed to them (`stet run` prints the mail), but sees nothing until a coordinator names them as a marshal or a host. Coordinators can invite and disable members, and are warned where a disabled one is still a marshal or a host. Admins give roles, and can demote or disable each other.

## What's proved
Below, a troupe *can wait* if it has checked in, hasn't withdrawn, isn't performing rites, and isn't at the last stop or on the road to it. The gaps that these rules share are under "Where the proofs stop".

**For every change that's saved,** including any kind that's added later (src/state.stet, src/rules.stet and src/validity.stet):
- Only a troupe's own marshal reports for it, and only while its procession is under way.
- A troupe never moves backward or off its route. It stays in its procession, and the stops that it has reached or is walking toward keep their places. Their names and hosts can still change.
- Arriving at the stop that a troupe was heading for never ends its rites.
- Only a coordinator changes the plan, sets someone else's name, or issues or releases a hold. All that a marshal can do to a hold is acknowledge it or move past it, and only for their own troupe.
- A hold only counts as acknowledged if the troupe's present marshal did that.
- For as long as a hold stands, its troupe has checked in, hasn't withdrawn, and is at that stop or on the road to it. So nobody is asked to wait at a temple that they've left.
- No hold is issued during rites, and no change puts one at the last stop, whether by issuing it or by shortening the route.
- Finishing a procession ends all of its holds. None is issued while it's finished, and reopening it holds nobody.
- A marching order lists each of its procession's troupes once, and no others. A route lists each stop once. That a new troupe's or stop's id is unused is checked on every call.
- A logged time is never changed or lost, short of deleting its procession, and its stop keeps its place in the route. A log only gains the move that's being made, at the server's time.
- A procession that's under way isn't deleted, and none goes back to being planned.

**For check-ins and holds** (src/reports.stet, src/holds.stet and `set_phase` in src/processions.stet):
- A check-in or a hold is saved at the stop that was asked for, and rites are saved as they're marked. None of these touches another troupe.
- A check-in is logged if it moves its troupe, and not otherwise. A release saves its time.
- A check-in keeps a troupe's rites if it's a repeat, or an arrival at the stop that the troupe was heading for. Any other ends them.
- A marching troupe's marshal can check it in anywhere ahead on the route while the procession is under way, unless that would pass a hold. Passing one is accepted, and ends the hold, only if the check-in says that it's despite that hold.
- While the procession is under way, a hold is accepted for any troupe that can wait and isn't already held.
- A suggestion can't be turned into a hold once its gap has closed, and a release only ends the hold that was asked for.
- Starting, finishing or reopening a procession changes nothing of its troupes but their holds, and touches no other procession.

**For holding and releasing everyone** (src/everyone.stet):
- Each is accepted from a coordinator exactly when the procession is under way, however long ago its question was opened. Neither changes the plan, a troupe's position, rites or log, or anything in another procession.
- Holding gives each troupe that can wait and isn't already held an unacknowledged hold with the message, at the stop that it's at or heading for. Every other troupe stays as it was, so some may not be stopped.
- Those holds are marked as coming from "Hold everyone", and one that's issued singly isn't.
- Releasing ends just those of the procession's holds that the page asks for, and saves the time.
- The replies have the right numbers of troupes newly held, passed over and released.

**For the board that people are sent** (src/board.stet and src/board_claims.stet):
- It has the saved route and marching order, and each troupe's position and rites. It has each saved hold, unless the procession has finished, when it has none.
- It has the saved timetable, the logged time of each troupe's position, and when it was last released.
- The plan's two lists have the same stops and troupes, in the same order (`list` in src/stops.stet and src/troupes.stet).
- While the procession is under way, each gap is to the next troupe still marching, has the right number of stops, and is marked too wide exactly when that's more than is allowed, whichever of the two is in front. So wherever the line has come apart by more than that, a gap is marked.
- A wait is suggested exactly when the following troupe is more stops behind than is allowed, and the one ahead can wait. It's for the stop that the troupe is at or heading for.

None of the conditions above for suggesting a wait, accepting a hold or accepting a check-in involves a time.

**For the log that people are sent** (src/logs.stet):
- A troupe's has every stop in order, and a stop's has every troupe, each with the times that were logged and no others.

**For the times that the page works out from a board** (site/src/forecast.stet and site/src/forecast_claims.stet):
- While the procession is under way, a troupe that has checked in and hasn't withdrawn has an expected time at each stop that it has yet to reach, up to its hold. There are no others.
- No expected time is in the past by the page's clock, or before the same troupe's time at an earlier stop.
- A troupe is expected at least the spacing after any that's farther along, or that's level with it and ahead in the marching order. The exact minute is only tested.
- The last time at a stop is the latest of those who are coming. It's "Not known" just when one of them has none, and absent just when nobody is coming or the procession has finished.
- While the procession is under way, a troupe is overdue exactly when more than 15 minutes have passed since it was due, since its last report and since its last release. It's excused before checking in, at the first or last stop, and while it's held, performing rites or withdrawn. That ending rites counts as a report is only tested.

**For the troupes that the page lists as not held** (`not_held` in site/src/waits.stet):
- While a board has a hold from "Hold everyone", each of its troupes is held, listed, withdrawn or at the last stop. Otherwise nobody is listed. That nobody else is listed, their order and the line that names them are only tested.

**For who can see a procession** (src/access.stet, src/privacy.stet and `list` in src/processions.stet):
- Coordinators, its marshals and its hosts get its board and its log, and find it in their list, and nobody else does.
- Anyone else who asks for its board or its log, or reports for one of its troupes, gets the very same refusal as if it didn't exist. No board depends on another procession's rows.

### Where the proofs stop
- They cover calls that return, and trust Stet's libraries to store rows, to say who is calling and in what role, and to turn away anyone but a coordinator from an export that takes `Staff`.
- Nothing that the page draws or sends is proved. So it's only tested that "Release everyone" asks for the holds that its question counted, and that a marshal is asked before passing a hold.
- Expected times and "Overdue" are only as right as the page's clock, and it isn't proved that this keeps up with the server's.
- It's only tested that an old hold is told apart from a newer one on the same troupe, so that a late release, acknowledgement or check-in leaves the newer one alone.
- The proofs leave out a single hold's message, a board's kinds of troupe, its marshals' names and who it says has overtaken, the names in a log, and the order and wording of the list of processions.
- They share the roles' ranks (src/roles.stet) with the code, so those are only tested.
- The proofs of who can see what cover the exports that they name, and not one that's added later. They say nothing of how long a reply takes.
- Several rest on the rows that the server starts with being valid (src/validity.stet). That's checked at a new build's first start, and it's proved that the check is enough.
- An earlier version could leave a hold at the last stop, or one that a previous marshal had acknowledged. Such a hold stays as it is until it ends. It could also leave holds in a finished procession, which stay in the rows, unseen, until that's reopened or deleted.

The rules in the first list are also checked on every change, which saves nothing if one is broken.

## What's only tested
- The screens, including the drawing, the figures, the count of acknowledgements and the hosts' lists, with up to 100 troupes and 100 stops, with troupes scattered in any order (src/scattered.tests), and with the longest names.
- Planned arrivals, the exact expected times, how a time is written, and that a screen keeps up with the server's clock, even offline and across changes of screen (src/offline.tests). Besides examples that were worked out by hand, expected times and "Overdue" are compared with a plain model on random steps (src/times_agree.tests).
- That a check-in, a board, a log, and holding or releasing everyone each take the built server under a tenth of a second, with 100 troupes logged up to stop 90 of 100 (test/largest.py).
- That marking rites, acknowledging or releasing a hold, and taking a suggestion are accepted when they should be. The proofs only limit what those do.
- That finishing and reopening are accepted, and the count of holds in the question before finishing.
- That a coordinator's other changes do what was asked and are accepted, the limits of 100, the ranges of the minutes, the refusals' words, and accounts.
- That every route, including a new one, keeps users apart, and hides a procession from strangers and from the marshals and hosts of another (src/access.tests).
- The warnings beside disabled accounts (src/disabled.tests), and that no route tells a marshal or a host who is disabled, short of signing in with that person's password (src/access.tests).
- That the server agrees with a plain model on random steps, some from old screens, with restarts between them (src/steps.tests).
- Races. Six sets of clashing calls are tried in every order, and random calls that overlap have to act as if they came in some order (src/races.tests). The ways in which calls can overlap inside the server are only sampled.
- That the server starts on data in which an earlier version left a finished procession's hold (src/finishing.tests), and on data from before the timetable (src/expected.tests).
- Lost, repeated and late calls from a page. That includes that a fresh decision takes effect after one whose replies were lost, while a retry is saved only once (src/decisions.tests), and that no form offers to cancel what it has sent (src/waiting.tests).
- That an account's whole address is in sight and set apart, whatever its name (src/addresses.tests).

Run it all with `stet prove --thorough` and `stet test --thorough --scripts`.

## Reading the code
Start with src/model.stet, src/state.stet and src/access.stet. The screens are in site/src/, and src/festival.tests sets up the procession that most tests use. After changing a saved type, run `stet accept`.

The page uses Stet's look, data_table, sortable, dialog, toasts, menus, combobox and icons. It leaves out tabs, since each screen has its own address, zoomable, since the drawing rearranges itself for a phone, and tooltips, panes and shortcuts, since it's mostly used by touch. A temple or a troupe is chosen with the browser's own select and not a combobox, so that a phone needs no typing. A marshal or a host is chosen with a plain `Combobox`, since a `SelectField` can't set an address apart from a name.

## Putting it online
Stet's pages are experimental, and `stet doc KNOWN.pages` lists their known bugs.

For a hosting service, run `stet release --verify --target x86_64-linux-gnu` and then `stet deploy docker`, which adds a Dockerfile and out/backup. Ship everything in out/, and give it these settings. `stet doc DEPLOY BACKUPS` has the rest.
- HOST=0.0.0.0 serves other machines, and PORT is 8080 by default. HOSTS lists the names that people call it by, separated by commas, such as notes.example.com or a router's nas.lan or nas.fritz.box. The server refuses any other, apart from an address or a local name such as localhost.
- STET_BEHIND_PROXY=https says that a proxy in front of it handles TLS. With no proxy, as on a local network, set it to `none`. Passwords and cookies then travel unencrypted.
- DATA is the folder that it saves in, which has to be on a disk that lasts. After the first start, set DATA_THERE=1, so that it won't start empty if that disk is missing. Back it up with `out/backup --from FOLDER --to NEW_FOLDER`, and never with cp.
- ADMIN_EMAIL and ADMIN_PASSWORD add an admin. Use an address that's yours, since its mail can reset the password. If no admin can sign in, a new address adds another.
- SMTP is the mail relay's HOST:PORT, and SMTP_LOGIN is user:password@HOST if it needs a login. MAIL_FROM is the sender's address, and SITE_URL is where a mail's links lead.
