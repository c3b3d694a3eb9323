// A page takes a call for a retry if it has the same arguments as one whose fate it never learned,
// even hours later. So a mutation that can be undone, and then asked for again, takes one of these
// to tell the decisions apart. Two kinds take none:
// - One whose arguments already differ each time, as a release names the holds that it ends.
// - One that adds something, since the same words again are a retry, and shouldn't add a second.
//
// The server never reads it, so `_decision_id` has a default. That's for a script or a test, which
// makes no retries, and for a tab that has been open since before there were ids. Today's page
// always has to pass one.
pub type DecisionId = Text
