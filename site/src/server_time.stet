// The server's time, which goes on from where it was last `heard` if the connection is lost.
// Otherwise a phone with no signal would soon be expecting troupes in the past.
pub helper server_time(heard: Moment) {
  var counted_on = heard
  pub live now = max(heard, @counted_on)

  task count_on {
    restart on heard

    began = Clock.monotonic()
    loop {
      @counted_on = heard + (Clock.monotonic() - began)
      await sleep(15s)
    }
  }
}
