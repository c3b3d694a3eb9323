// The server's time, for every screen. `ProcessionLayout` hears it and tells `TimeKeeper`, which
// counts on from there. So a phone with no signal doesn't come to expect troupes in the past, and
// no change of screen starts the count again.
import ../../share/ticks { latest_tick }

// Only the server draws this first value, in a visit's first screen, and there the clock is its
// own. In a browser, `TimeKeeper` has replaced it before any screen of a procession is drawn.
pub var now = latest_tick(Clock.now())

var last_heard = Moment.epoch()

action count_on_from(heard: Moment) {
  restart if running

  @last_heard = heard
  began = Clock.monotonic()
  loop {
    @now = heard + (Clock.monotonic() - began)
    await sleep(15s)
  }
}

// Draws nothing. `heard` is the result of `clock.now`.
pub view TimeKeeper(heard: Moment) {
  // Back and Forward can bring the layout back with an old result. Any that follows that one is
  // news, even if the server's clock has been set back.
  var may_be_old = true

  task listen {
    restart on heard

    if not @may_be_old or heard > @last_heard { count_on_from(heard) }
    @may_be_old = false
  }
}
