# Reviews

## 9 January 2027, at 8e60819

I tried scenes, and the built server with Chromium at phone and laptop widths. That covered:
- strangers and the wrong roles, rights lost with a screen open, and two coordinators at once
- double presses, taps on a button that has just moved, late replies, and holds that change under an open question
- outages, wrong clocks, odd dates, and messages with Chinese, emoji and markup
- a kill and restart, a second server on the same data, and a data file cut short
- 100 troupes on 100 stops with the longest names, with check-ins racing "Hold everyone"

I found no lost data, leak or panic, and no troupe that moved backward or was wrongly told to wait.

### Bugs, worst first
Unless it says otherwise, each starts as TICKET.md's cases do. It's 09:13, Drums arrived at East at 09:12, Lions left Gate at 09:05, and Chair is at Gate.

**1. Changing screens while offline sets the time back to when the connection was lost.**
- **Input:** Hui has "My temple" open, and goes offline at 09:13. At 09:43, still offline, Hui presses "Board".
- **Right answer:** Lions is expected at East at 09:43, Drums at South at 10:03 and the last at Home at 11:08, and Drums and Lions are overdue. A connected board showed just that. NOTES.md says that no expected time is in the past, and README.md that an offline screen counts on.
- **What it did:** The board expected Lions at East at 09:15, Drums at South at 09:37 and the last at 10:38, and marked nobody overdue. Ten minutes later it was still half an hour behind. Back and Forward do the same, on the host's screen too. It's right again once the connection returns. I also saw it on the built server, with outages of two and three minutes.
- On a phone, the notice that the page is out of date covers the bottom bar, so Hui has to dismiss it to reach "Board". It doesn't come back, so the wrong times are shown with no warning.

**2. A "Hold everyone" question that was left open at the finish can still hold everyone.**
- **Input:** A coordinator opens the question, types "Rain." and switches to another tab. The procession is finished, and reopened ten seconds later. They come back, wait 40 seconds, and press "Hold them".
- **Right answer:** Nobody is held. NOTES.md and the ticket's case 6 say that a question that was left open at the finish changes nothing.
- **What it did:** The question was still open, and all three troupes were held with "Rain." It's the same if the screen was offline meanwhile, which I also saw on the built server, or if the reopening follows the finish at once.

**3. "Last report" and a hold's "issued" go by the device's clock.**
- **Input:** The troupes check in and everyone is held. The board is then opened in a browser whose clock is an hour fast, and in one that's an hour slow.
- **Right answer:** Both say "now", and a minute later "1 minute ago". README.md says that times go by the server's clock, and the expected times on those screens do.
- **What it did:** The fast one said "1 hour ago" for every report, and "Not acknowledged yet · issued 1 hour ago". The slow one still said "now" when a correct one said "1 minute ago", so a silent marshal looks as if they had just reported. The time that's shown on hovering is in the device's zone too, as "8:14 AM" in London for 16:14.

### For the owner to decide
These follow the rules as they're written, but could hurt someone. I saw each happen.
- **Should an emergency reach the troupes that "Hold everyone" passes over?** This is NOTES.md's open question. Drums was performing rites when everyone was held for an ambulance. Ann got no message, ended the rites, and left with no warning. A troupe that checks in late, rejoins or is on the last road isn't held either.
- **Should the board keep showing who wasn't held?** In that case it said "2 of 2 holds acknowledged" while Drums walked on. "1 couldn't be held" names no troupe, goes only to the coordinator who confirmed, and is gone after a reload.
- **Should an emergency hold look ready to release?** Straight after "Hold everyone", each card with a small gap says in green "That's within the allowed gap", and highlights its Release button.
- **Should rites excuse a troupe without limit?** Five hours after marking them, a silent troupe still wasn't overdue. A mark that's forgotten also keeps it from being held.
- **Should every coordinator be able to delete any finished procession?** One who had just been invited deleted another's, and its log goes with it for good.
