# Notes

## Open questions
None.

## Rules that always hold
### Who may see and do what
- **A coordinator** sees every procession. Only coordinators plan one, start and finish it, and issue and release holds. An admin is a coordinator who also gives out roles.
- **A marshal** sees the processions in which they have a troupe, and reports for their own troupes while the procession is under way. Nobody else reports for a troupe, not even a coordinator.
- **A host** sees the processions that stop at their temple, and changes nothing.
- **Anyone else** can make an account, but can't tell that a procession exists.
- Marshals and hosts aren't shown anyone's address, or told that someone else's account is disabled.

### On the road
- No troupe is in a marching order twice, and no stop is in a route twice. A temple that's visited twice is two stops.
- A troupe never moves backward, however old the screen that reports for it.
- The stops that a troupe has reached, or is walking toward, keep their places in the route, even if it withdraws.
- The line is never called together while an empty stretch of it is wider than the coordinator allows.
- Arriving at the stop that a troupe was heading for never ends its rites.

### Waits and holds
- A troupe is only asked to wait, by a suggestion or a new hold, at the stop that it's at or heading for. That's never before it has checked in, after it has withdrawn, during its rites or at the last stop.
- A wait is suggested only when the following troupe is more stops behind than the coordinator allows.
- No hold stands at a temple that its troupe has left, or on a troupe that has withdrawn. Nobody is shown as held in a finished procession, and reopening one holds nobody.
- A hold is only shown as acknowledged if the troupe's present marshal has done that, so a new marshal is asked afresh.
- Holding or releasing everyone stays within that one procession, and changes no troupe's position, rites or log. "Release everyone" never ends a hold that its question didn't count.
- While a hold from "Hold everyone" stands, each troupe is held, named as not held, withdrawn or at the last stop.
- Nobody is told that a fresh hold or release was made when it wasn't.

### Times
- A logged time is never changed, invented or lost, short of deleting its procession.
- No expected time is in the past, earlier than that troupe's at a previous stop, or beyond its hold.
- Changing screens never sets the time back.
- Times never cause or prevent a suggested wait, a hold or a check-in.

## Other rules
### The plan
- A procession has at most 100 stops and 100 troupes. They gather at the first stop and finish at the last.
- It starts when a coordinator says so, whatever its date, since many run past midnight. A finished one can be reopened, and one that's under way can't be deleted.
- A stop that has been reached can be renamed, even to an earlier temple's name, or given another host. No stop can be removed if the route would then end where a troupe is held.
- A troupe that has checked in can be withdrawn but not removed. If it rejoins, it goes on from where it was.
- On the plan and under People, an account's whole address is on a line of its own, marked as no name can be. Typing a whole address chooses that account, and typing a name only finds it.
- Coordinators can disable members. A disabled marshal or host stays assigned, and the plan says "Account disabled" beside them, as does a coordinator's board beside a marshal.

### Check-ins, rites and gaps
- A marshal who has missed some check-ins can skip ahead to a later temple. Each choice gives its stop's number.
- A check-in can't be undone, not even by a coordinator. The board is right again once the troupe gets there. For a large mistake, withdraw the troupe and add it again.
- Rites can be marked at a stop or on the road, as at a roadside altar. They end only with "Rites have ended", or when the troupe leaves a stop or skips to a later one.
- The following troupe is the next in the marching order that hasn't withdrawn. A troupe that overtakes is pointed out on the board, and isn't told to wait for that alone. If it gets more stops ahead than the allowed gap, that gap is marked too wide.
- Only arrivals count toward a gap. A troupe that has left stop 2 is two stops behind one that has reached stop 4, whether or not that one has left.
- A host's "coming next" is the nearest troupe that hasn't arrived, even if it's out of order. A host of several stops is shown one for each.

### Holds
- A hold lasts until it's released, its troupe moves past it or withdraws, or the procession finishes. It outlasts a gap that closes, and rites that begin.
- A marshal who has seen a hold can report leaving anyway, since the board has to show where troupes really are.
- The question before finishing says how many holds will end, if any. One that's issued while it's open ends too.
- While any hold stands, everyone's board says how many are acknowledged. While one from "Hold everyone" does, the next line names those that aren't held, in marching order, unless there are none. A hold from before there was such a line counts as a single one.
- While the procession is under way, a coordinator's board has "Hold everyone" above its waits and holds, and "Release everyone" if any hold stands. Each asks once, and can only be confirmed while it's under way, which includes after a reopening.
- "Hold everyone" takes an optional message of up to 200 characters, and holds troupes where they are when the server gets the confirmation. One that's already held keeps its hold, message and acknowledgement. One that's passed over isn't held later.
- The coordinator is told how many were newly held, even if none. If any troupe that hasn't withdrawn couldn't be held, the notice counts those too, and stays until it's dismissed.
- "Release everyone" gives the number of holds when its question opens, releases those that still stand, and says how many that was.

### On a weak signal
- Every screen says that it's out of date until it has caught up, and its times count on from the last reports that it had. That notice can't be dismissed, and none covers a phone's bottom bar.
- Offline, the board, a marshal's screen and the temples can still be opened from any screen of their procession.
- A question or a form that's waiting for the server says that it can't be called back. Until it has an answer or gives up, its Cancel is disabled, and Escape or a click outside doesn't close it. If the call may have arrived, that can last as long as the outage.
- A fresh decision takes effect, even if one just like it ended in "This may or may not have been saved". Each press of a button is one, and so is each opening of a question.
- Confirming again in a question that has stayed open is a retry, however much later. It's saved only once, and says so. So is adding the same stop, troupe, procession or person again without leaving the screen.

### The timetable
- A stop has a walk from the stop before (1 to 240 whole minutes, 10 by default) and a stay (0 to 240, 5 by default). Both move with the stop, and neither counts at the first.
- A procession may have a start time on its date, when the head leaves the first stop. It has a spacing between troupes (0 to 60 minutes, 2 by default).
- All of these can be changed until the finish, even for a stop that has been reached.
- With a start time, the plan and each temple's screen show when the head is planned to arrive, even before the day. For the first stop, they show when it leaves.
- Planned, logged and expected times are in Taiwan time on a 24-hour clock, with the seconds dropped. One that isn't on the procession's date has its own, and its year if that differs too.

### The log
- Each check-in that moves a troupe is logged with the server's time. Whatever a marshal skipped stays blank, as do check-ins from before there was a log, and a rehearsal's made-up positions.
- Everyone who sees the board can read the log, by troupe or by temple. It opens at their own troupe, or else their own temple. A host's "Here now" and "Passed" show that stop's times.

### Expected arrivals
- While the procession is under way, a troupe that has checked in and hasn't withdrawn has an expected time at each stop that it has yet to reach, up to its hold. Beyond that, screens say where it's held.
- At a stop, it's due to leave at its arrival plus the stay. At the first stop, it's due to leave at the start time, or now if there's none. On the road, it's due at its departure plus the walk. With no logged time, that counts from its last report of any kind, including marking or ending rites.
- Its times begin from when it's due, or now if that's later, and add the walks and stays from there. "Now" is by the server's clock, and screens keep up with it within a minute.
- Troupes are taken farthest along first, with ties in marching order. At each stop, a troupe is expected at least the spacing after the previous one that has an expected time there, and its later stops count on from that.
- A host sees the time of each troupe that's coming, and of the last. The board has the last at the final stop. The board and a marshal's screen have a troupe's time at its next stop.
- The last time is "Not known" if a troupe still to come has none, as before the procession starts. It's absent once nobody is coming, or the procession has finished.

### Overdue
- While the procession is under way, the board and its marshal's screen mark a troupe "Overdue" once it's more than 15 minutes past due. The top of the board names the first ten, and counts the rest.
- That's never before checking in, at the first or last stop, or while it's held, performing rites or withdrawn. It can be on the road from the first stop, or to the last.
- Ending rites or releasing a hold gives it at least another 15 minutes. Rejoining or reopening doesn't, since the mark asks for a new report.
