# Reviews

The owner's ticket "Five faults" has since fixed or settled all that these two reviews found. README.md gives the two limits that remain.

## 9 January 2027, at 8e60819

I tried scenes, and the built server with Chromium at phone and laptop widths. That covered:
- strangers and the wrong roles, rights lost with a screen open, and two coordinators at once
- double presses, taps on a button that has just moved, late replies, and holds that change under an open question
- outages, wrong clocks, odd dates, and messages with Chinese, emoji and markup
- a kill and restart, a second server on the same data, and a data file cut short
- 100 troupes on 100 stops with the longest names, with check-ins racing "Hold everyone"

I found no lost data, leak or panic, and no troupe that moved backward or was wrongly told to wait.

### Bugs, worst first
Unless it says otherwise, each starts as TICKET.md's cases do. It's 09:13, Drums arrived at East at 09:12, Lions left Gate at 09:05, and Chair is at Gate.

**1. Changing screens while offline sets the time back to when the connection was lost.**
- **Input:** Hui has "My temple" open, and goes offline at 09:13. At 09:43, still offline, Hui presses "Board".
- **Right answer:** Lions is expected at East at 09:43, Drums at South at 10:03 and the last at Home at 11:08, and Drums and Lions are overdue. A connected board showed just that. NOTES.md says that no expected time is in the past, and README.md that an offline screen counts on.
- **What it did:** The board expected Lions at East at 09:15, Drums at South at 09:37 and the last at 10:38, and marked nobody overdue. Ten minutes later it was still half an hour behind. Back and Forward do the same, on the host's screen too. It's right again once the connection returns. I also saw it on the built server, with outages of two and three minutes.
- On a phone, the notice that the page is out of date covers the bottom bar, so Hui has to dismiss it to reach "Board". It doesn't come back, so the wrong times are shown with no warning.

**2. A "Hold everyone" question that was left open at the finish can still hold everyone.**
- **Input:** A coordinator opens the question, types "Rain." and switches to another tab. The procession is finished, and reopened ten seconds later. They come back, wait 40 seconds, and press "Hold them".
- **Right answer:** Nobody is held. NOTES.md and the ticket's case 6 say that a question that was left open at the finish changes nothing.
- **What it did:** The question was still open, and all three troupes were held with "Rain." It's the same if the screen was offline meanwhile, which I also saw on the built server, or if the reopening follows the finish at once.

**3. "Last report" and a hold's "issued" go by the device's clock.**
- **Input:** The troupes check in and everyone is held. The board is then opened in a browser whose clock is an hour fast, and in one that's an hour slow.
- **Right answer:** Both say "now", and a minute later "1 minute ago". README.md says that times go by the server's clock, and the expected times on those screens do.
- **What it did:** The fast one said "1 hour ago" for every report, and "Not acknowledged yet · issued 1 hour ago". The slow one still said "now" when a correct one said "1 minute ago", so a silent marshal looks as if they had just reported. The time that's shown on hovering is in the device's zone too, as "8:14 AM" in London for 16:14.

### For the owner to decide
These follow the rules as they're written, but could hurt someone. I saw each happen.
- **Should an emergency reach the troupes that "Hold everyone" passes over?** This is NOTES.md's open question. Drums was performing rites when everyone was held for an ambulance. Ann got no message, ended the rites, and left with no warning. A troupe that checks in late, rejoins or is on the last road isn't held either.
- **Should the board keep showing who wasn't held?** In that case it said "2 of 2 holds acknowledged" while Drums walked on. "1 couldn't be held" names no troupe, goes only to the coordinator who confirmed, and is gone after a reload.
- **Should an emergency hold look ready to release?** Straight after "Hold everyone", each card with a small gap says in green "That's within the allowed gap", and highlights its Release button.
- **Should rites excuse a troupe without limit?** Five hours after marking them, a silent troupe still wasn't overdue. A mark that's forgotten also keeps it from being held.
- **Should every coordinator be able to delete any finished procession?** One who had just been invited deleted another's, and its log goes with it for good.

## 9 January 2027, a second look, at 279dc09

The code hasn't changed since the review above, so its bugs and questions stand. I tried scenes, and the built server with Chromium, on what it left out:
- the plan's forms: two coordinators editing one row, rows that move under an open editor, refused moves, and Chinese, blank and misleading names
- accounts: inviting someone twice, joining when invited, two admins demoting each other at once, and another person signing in on an ended session
- what follows a call that went wrong: patchy signal, a reload, a change of screen, and Cancel while it's on its way
- the log while offline, a frozen tab, eight windows in one browser, and plain HTTP on a local name
- 200 accounts following 100 troupes on 100 stops. A check-in took at most 14 ms, and "Hold everyone" reached all 200 in a fifth of a second.

I found no lost data or panic. I couldn't try README.md's Docker and backup steps, since this copy of Stet leaves out their tools.

### Bugs, worst first
Each starts as TICKET.md's cases do.

**1. "Hold everyone" can say that it held the troupes, and hold nobody.**
- **Input:** On a weak signal, a coordinator holds everyone with no message. The holds are saved, but the replies are lost, and after about 40 seconds the question says "This may or may not have been saved". They see the holds on the board, press Cancel, and later release everyone. Twenty minutes on, with a good connection and no reload, there's a second emergency. They hold everyone again, with no message.
- **Right answer:** All three troupes are held. The ticket says that confirming holds the troupes where they are at that moment, and tells how many were newly held.
- **What it did:** It said "3 troupes were newly held.", and held nobody. It also said "That was the same as your earlier try, so it's been saved only once", which reads as a success. Holding everyone once more worked.
- It's the same three hours later, or with the same message both times, but not with a different message. "Issue hold" on a suggested wait is dropped in the same way.
- To see it in a scene, call `set_network(:lost_reply(50))` before the first "Hold them", and set it to `:ok` a minute later. On the built server, it happened in one of eight runs that lost the first reply and then 85% of all replies for 70 seconds. It didn't after a complete outage or a reload.

**2. A stranger can look just like someone else in the list for choosing a marshal.**
- **Input:** A stranger joins as stranger@example.net. Their name is "Mei (mei@example.com)" followed by 79 full-width spaces (U+3000). The real Mei then joins. A coordinator edits Chair, and types mei@example.com in "Marshal".
- **Right answer:** The coordinator can see that one of the two is stranger@example.net. Anyone can join under any name, so the address is all that tells people apart, and being chosen gives a stranger the board and a troupe.
- **What it did:** At both 390 and 1280 pixels wide, the list had two rows that read "Mei (mei@example.com)", with the stranger's first. Their own address was out of sight, unless the list was scrolled sideways. Once they were chosen, the plan also said "Mei (mei@example.com)". They then checked Chair in at Home, which can't be undone.

**3. When two coordinators edit a host or a marshal, the second is shown an id in place of a name.**
- **Input:** One coordinator edits South, and chooses Bo as its host. Before they save, another makes Cy its host. The first presses Save.
- **Right answer:** They're told that the host is now Cy, since they have to choose between "Keep mine" and "Use theirs".
- **What it did:** It said "This changed to “m06649f93d6079863a05a389ad5723f28” while you were editing." A troupe's marshal is shown in the same way. Nothing was overwritten.

### For the owner to decide
I saw each of these happen.
- **Should the board point out a troupe that left despite its hold?** Its marshal is told that the coordinator "will see that you've moved on". When Drums left during a hold for an ambulance, its card just went away, and "1 of 2 holds acknowledged" became "1 of 1 hold acknowledged". Only its place on the map and in the table showed that it was walking.
- **Should a hold reach its marshal on every screen?** After "Hold everyone", a marshal who had the log or the list of processions open was shown nothing. "Temples" had no message, and the board had no way to acknowledge it.
- **Should Cancel be offered once "Release them" or "Hold them" has been pressed?** With no signal, the question stays open and Cancel looks usable, but does nothing. A coordinator pressed "Release them" and then Cancel, and everyone was released when the signal came back 15 seconds later.
