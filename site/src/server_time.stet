// The server's time, which goes on from where it was last heard if the connection is lost.
// Otherwise a phone with no signal would soon be expecting troupes in the past. The count belongs
// to the whole page, so that no change of screen starts it again.
var last_heard: Moment? = none
var counted_on: Moment? = none

task count_on {
  restart on @last_heard

  from = @last_heard else return
  began = Clock.monotonic()
  loop {
    @counted_on = from + (Clock.monotonic() - began)
    await sleep(15s)
  }
}

// `heard` is the result of `clock.now`.
pub fn server_time(heard: Moment) -> Moment { max(heard, @counted_on else heard) }

// Draws nothing. It's for a layout, which goes on hearing the time under screens that show none.
pub view TimeKeeper(heard: Moment) {
  var is_first = true

  // Back and Forward can bring the layout back with an old result. A later one is always news, even
  // if the server's clock has been set back.
  task hear {
    restart on heard

    if not @is_first or heard > (@last_heard else Moment.epoch()) { @last_heard = heard }
    @is_first = false
  }
}
