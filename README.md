# Keeping the Procession Together

This web app keeps a temple procession from coming apart on its way from one host temple to the next. Its board draws the troupes along their route, shows where gaps are opening, and suggests who should wait. Three kinds of people use it:

- **Coordinators** plan the procession, and ask a troupe to wait by issuing a *hold*.
- **Marshals** walk with a troupe. They check in from a phone on arriving at a temple and on leaving it, mark its rites, and acknowledge its holds.
- **Hosts** see who is at their temple, who is coming next and when, and who has yet to pass.

## Try it

You need Stet, and Node 22.15 or later. Run this in the project's folder:

    ADMIN_EMAIL=you@example.com ADMIN_PASSWORD=a-long-password stet run --watch

1. Open http://127.0.0.1:8081, and sign in with that address and password.
2. Press **Try a rehearsal**. This opens a made-up procession in which you play every part. The board says "Herald Gongs should wait at Bao'an Temple", because "Golden Lions is 3 stops behind."
3. Press **Issue hold**. The board now says "Herald Gongs is held at Bao'an Temple".
4. Press **Check in** to see what the marshals see. Herald Gongs has "Hold at Bao'an Temple", so press **We'll wait**.
5. Under Golden Lions, press **Arrived at City God Temple**, then **Leaving City God Temple**, and then **Arrived at Altar of Heaven**.
6. Press **Board**. It says "1 of 1 hold acknowledged" and "Golden Lions is 1 stop behind. That's within the allowed gap."
7. Press **Release**, and the hold ends. The gap has moved down the line, so the board now says "Golden Lions should wait at Altar of Heaven".

## Plan a real procession

1. Have each marshal and host create an account, or invite them under **People**. They see no procession until you give them a part in one. Both ways send an email, which `stet run` only prints, so put the app online first.
2. Press **New procession**, and give its name, its date and the allowed gap. That's how many stops a troupe may fall behind before the one ahead of it should wait.
3. Add the temples in the order that they're visited, each with its host, the walk to it and the stay there. Then add the troupes in marching order, each with its marshal. **Settings** has the start time.
4. On the day, press **Start the procession**, and the marshals can check in. Press **Finish the procession** when it's over. The **Log** keeps the arrivals and departures.

**A name proves nothing,** since anyone can join under any name. When you choose a marshal or a host, go by the email address that's shown under the name.

**"Hold everyone" passes over some troupes.** It's for an ambulance or a storm, but it can't hold a troupe that's performing rites, hasn't checked in or has only the last stop left. While any of its holds stands, the board names those that may still be walking as "Not held", and you have to tell their marshals another way.

Expected times come from the planned minutes, and don't learn the day's pace. If the procession runs slow, lengthen the walks and stays in the plan. [NOTES.md](NOTES.md) has the rest of the rules.

There are two known limits:
- "Last report" and a hold's "issued" go by the device's clock, so they're wrong if that is.
- If two coordinators change the same marshal or host at once, the second is shown the other's choice as an account's id, and not a name.

## Put it online

Run `stet release --verify --target x86_64-linux-gnu` and then `stet deploy docker`, which adds a Dockerfile and out/backup. Ship everything in out/ to your hosting service, and give it these environment variables:

- Set `HOST=0.0.0.0` to serve other machines. `PORT` is 8080 by default.
- `HOSTS` lists the site's domain names, separated by commas. The server refuses any other name, apart from an IP address or a local name such as localhost.
- Set `STET_BEHIND_PROXY=https` if a proxy in front of it handles TLS. With no proxy, set it to `none`, and passwords and cookies then travel unencrypted.
- `DATA` is the folder that it saves in, which has to be on a disk that lasts. After the first start, set `DATA_THERE=1`, so that it won't start empty if that disk is missing. Back it up with `out/backup --from FOLDER --to NEW_FOLDER`, and never with cp.
- `ADMIN_EMAIL` and `ADMIN_PASSWORD` add an admin, who can make other people coordinators or admins. Use an address that's yours, since its mail can reset the password. Any admin can demote or disable another, and if none can sign in, a new address here adds one.
- `SMTP` is the mail relay's HOST:PORT, and `SMTP_LOGIN` is user:password@HOST if it needs a login. `MAIL_FROM` is the sender's address, and `SITE_URL` is where a mail's links lead.

`stet doc DEPLOY BACKUPS` has the rest. Stet's pages are experimental, and `stet doc KNOWN.pages` lists their known bugs.

## What's proved, and what's only tested

A troupe *can wait* if it has checked in, hasn't withdrawn, isn't performing rites, and isn't at the last stop or on the road to it. These rules are proved for every input:

- **Check-ins.** Only a troupe's own marshal reports for it, and only while the procession is under way. A check-in is saved at the stop that it names, and never moves a troupe backward. A logged time is never changed or lost, short of deleting its procession.
- **Waits.** While the procession is under way, the server suggests a wait exactly when the following troupe is more stops behind than is allowed, and the one ahead can wait.
- **Holds.** Only a coordinator changes the plan, or issues or releases a hold. No hold is issued during rites or at the last stop, nobody is held at a temple that they've left, and finishing ends every hold.
- **Everyone at once.** "Hold everyone" holds each troupe that can wait and isn't already held. While one of its holds stands, each troupe is held, listed as not held, withdrawn or at the last stop. "Release everyone" ends only the holds that the page asks it to.
- **Times.** No expected time is in the past by the page's clock, before the same troupe's time at an earlier stop, or beyond its hold. A troupe that's held, performing rites or withdrawn is never "Overdue".
- **Privacy.** Only coordinators and a procession's own marshals and hosts get its board or its log. Anyone else who asks gets the same refusal as if it didn't exist.

The claims in the code have the details. They cover calls that return, and trust Stet's libraries to store rows and to say who is calling. Data from an earlier version may still have holds that today's would refuse, which src/hold_claims.stet describes.

Everything that the page draws or sends is only tested, and so is its clock. So are the exact expected times, accounts and the ranks of their roles, most edits to the plan, telling an old hold from a newer one, lost or clashing calls, opening old data, and speed with 100 troupes on 100 stops. The tests also compare the server and the screens' times with a plain model, on random steps.

Run it all with `stet prove --thorough` and `stet test --thorough --scripts`.

## Change it

The server is in src/, and the screens are in site/src/. Start with src/model.stet, src/state.stet and src/access.stet, and read [AGENTS.md](AGENTS.md) before you write.

The page uses Stet's look, data_table, sortable, dialog, toasts, menus, combobox and icons. It leaves out tabs, since each screen has its own address, and zoomable, since the drawing rearranges itself for a phone. It's mostly used by touch, so it has no tooltips, panes or shortcuts, and a temple or a troupe is chosen with the browser's own select. A marshal or a host is chosen with a plain `Combobox`, since a `SelectField` can't set an address apart from a name.
