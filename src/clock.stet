// The server's time, from which the page works out expected arrivals. A phone's own may be wrong.
import server/backend { Now, User }
import ../share/ticks { latest_tick }

// A page follows this by itself, so that a board is still only worked out when something is saved.
export query now(_: User, now: Now) -> Moment { latest_tick(now) }
