// The server's time, from which the page works out expected arrivals. A phone's own may be wrong.
import server/backend { Now, User }

// A page follows this by itself, so that a board is still only worked out when something is saved.
// It's rounded so that there's seldom anything to send, by a step that never changes the minute.
export query now(_: User, now: Now) -> Moment { now.round_down(10s) }
