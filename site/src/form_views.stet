// The parts that forms share, on whichever screen.

// An input and its label. If what's typed is refused, Stet puts the reason after the label, inside
// the div.
pub view Field(label: Str, ...input) {<div><label>{label} <input .../></label></div>}

// What's been sent can't be called back, so each form says so while it waits for the server.
pub view SentNotice(is_waiting: Bool) {
  if is_waiting {
    <p class="alert warning">"This is on its way, and can't be called back."</p>
  }
}
