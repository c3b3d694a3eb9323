// The time as pages hear it. It's rounded so that there's seldom anything to send, by a step that
// never changes the minute.
pub fn latest_tick(at: Moment) -> Moment { at.round_down(10s) }
