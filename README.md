# Keeping the Procession Together

A board for a temple procession. It draws the troupes along their route, shows where gaps are opening, and suggests who should wait.

- **Coordinators** plan the route and the marching order, set the allowed gap, and issue and release holds.
- **Marshals** check in from a phone on arriving and leaving, mark rites, and acknowledge holds.
- **Hosts** see who is at their temple, who is coming next, and who has yet to pass.

NOTES.md has the rules, and the questions that the brief left open.

## Starting it

    ADMIN_EMAIL=you@example.com ADMIN_PASSWORD=a-long-password stet run --watch

That needs Node 22.15 or later. Open http://127.0.0.1:8081, sign in, and press **Try a rehearsal** for a made-up procession in which you play every part.

Anyone can join, with a code that's mailed to them (`stet run` prints the mail), but sees nothing until a coordinator names them as a marshal or a host. Coordinators can invite and disable members. Admins give roles, and can demote or disable each other.

## What's proved
`stet prove` shows these for every mutation (src/state.stet and src/rules.stet):
- Only a troupe's own marshal reports for it, and only while its procession is under way.
- A troupe's position never goes backward. A position is a stop's number, and that the stops already walked keep their numbers is checked on every change, but not proved.
- Only a coordinator changes the plan, or issues or releases a hold. A marshal can only acknowledge a hold, or end it by moving past it.
- No hold is issued during rites, or for a stop that the troupe has left.

For any line of troupes, it also shows (src/spacing.stet) that a wait is suggested exactly when the next troupe still marching is more stops behind than allowed, and the troupe isn't performing rites and has a stop left before the last. The suggested stop is the first that it hasn't left. Passing the saved troupes to that function, and showing its answer, are only tested.

## What's only tested
Who can see a procession, that a check-in is saved at the stop that it names, the refusals' words, and the screens, including the drawing and the hosts' lists. The tests include old screens, races, lost replies and a restart. Run them with `stet test --thorough --scripts`.

## Reading the code
Start with src/model.stet, src/state.stet and src/access.stet. The screens are in site/src/, and src/festival.tests sets up the procession that most tests use. After changing a saved type, run `stet accept`.

The page uses Stet's look, data_table, sortable, dialog, menus, combobox and icons. It leaves out tabs, since each screen has its own address, zoomable, since the drawing rearranges itself for a phone, and tooltips, panes and shortcuts, since it's mostly used by touch.

## Putting it online
Stet's pages are experimental, and `stet doc KNOWN.pages` lists their known bugs.

For a hosting service, run `stet release --verify --target x86_64-linux-gnu` and then `stet deploy docker`, which adds a Dockerfile and out/backup. Ship everything in out/, and give it these settings. `stet doc DEPLOY BACKUPS` has the rest.
- HOST=0.0.0.0 serves other machines, and PORT is 8080 by default. HOSTS lists the names that people call it by, separated by commas, such as notes.example.com or a router's nas.lan or nas.fritz.box. The server refuses any other, apart from an address or a local name such as localhost.
- STET_BEHIND_PROXY=https says that a proxy in front of it handles TLS. With no proxy, as on a local network, set it to `none`. Passwords and cookies then travel unencrypted.
- DATA is the folder that it saves in, which has to be on a disk that lasts. After the first start, set DATA_THERE=1, so that it won't start empty if that disk is missing. Back it up with `out/backup --from FOLDER --to NEW_FOLDER`, and never with cp.
- ADMIN_EMAIL and ADMIN_PASSWORD add an admin. Use an address that's yours, since its mail can reset the password. If no admin can sign in, a new address adds another.
- SMTP is the mail relay's HOST:PORT, and SMTP_LOGIN is user:password@HOST if it needs a login. MAIL_FROM is the sender's address, and SITE_URL is where a mail's links lead.
