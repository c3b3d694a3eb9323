# Notes

## Open questions
There are none.

## Rules that always hold
### Who may see and do what
- **A coordinator** sees every procession. Only coordinators plan one, start and finish it, set the allowed gap, name its marshals and hosts, and issue and release holds. An admin is a coordinator who also gives out roles.
- **A marshal** sees the processions in which they have a troupe, and reports only for their own troupes. Nobody else reports for a troupe, not even a coordinator.
- **A host** sees the processions that stop at their temple, and changes nothing.
- **Anyone else** can make an account, but can't tell that a procession exists.
- Marshals and hosts aren't told that someone else's account is disabled.

### The plan
- No troupe is in a marching order twice, and no stop is in a route twice. A temple that's visited twice is two stops.

### On the road
- A troupe never moves backward, however old the screen that reports for it.
- The line is never called together while an empty stretch of it is wider than the coordinator allows.
- A wait is suggested only when the following troupe is more stops behind than the coordinator allows.
- A wait is never suggested for a troupe that's performing rites, and no hold is issued to one. A hold that was issued before the rites began stays.
- Arriving at the stop that a troupe was heading for never ends its rites.
- No troupe is asked to wait at a temple that it has already left.
- Nobody is held before checking in, after withdrawing, or at the last stop.
- Nobody is shown as held in a finished procession, and reopening one holds nobody.
- A hold is only shown as acknowledged if the troupe's present marshal has done that, so a new marshal is asked afresh.
- Troupes report only while their procession is under way.
- The part of the route that a troupe has reached, or is walking toward, never changes.

## Other rules
- Troupes gather at the route's first stop and finish at its last.
- The following troupe is the next in the marching order that hasn't withdrawn. A troupe that overtakes is pointed out on the board, and isn't told to wait for that alone. If it gets more stops ahead than the allowed gap, that gap is marked too wide.
- Only arrivals count toward a gap. A troupe that has left stop 2 is two stops behind one that has reached stop 4, whether or not that one has left.
- A troupe waits at the temple where it is, or at the next one if it's on the road.
- A marshal who has missed some check-ins can skip ahead to a later temple. Each choice gives its stop's number, since a route can visit a temple twice.
- A check-in can't be undone, not even by a coordinator. The board is right again once the troupe gets there. For a large mistake, withdraw the troupe and add it again. The route still can't be reordered or shortened up to the stop that was reported, since a withdrawn troupe may rejoin.
- Rites can be marked on the road too, as at a roadside altar. They end with "Rites have ended", or when the troupe leaves a stop or skips to a later one. A repeated or refused check-in changes nothing.
- A hold lasts until a coordinator releases it, even once the gap has closed. It also ends if the troupe moves past it or withdraws.
- Finishing a procession ends all of its holds, acknowledged or not, and leaves positions and rites as they are. The question before finishing says how many holds there are, if any. One that's issued while that question is open ends too.
- A hold doesn't stop a troupe from leaving, since the board has to show where troupes really are. A marshal who has seen the hold can report leaving anyway.
- A stop that has been reached can be renamed or given another host, so that a slip can be corrected on the day. It keeps its place in the route, and may be given an earlier temple's name.
- A stop can't be removed if the route would then end where a troupe is held. The hold has to be released first.
- A troupe that has checked in can be withdrawn but not removed. If it rejoins, it goes on from where it was.
- A marshal or a host whose account is disabled stays assigned. The plan says "Account disabled" beside them, as does a coordinator's board beside a marshal, until they're enabled or replaced.
- A procession starts when a coordinator says so, whatever its date, since many run past midnight. A finished one can be reopened, and one that's under way can't be deleted.
- A procession has at most 100 stops and 100 troupes.
- A host's "coming next" is the nearest troupe that hasn't arrived, even if it's out of order. A host of several stops is shown one for each.
