// A page takes a call for a retry if it has the same arguments as one whose fate it never learned,
// even hours later. So a mutation that can be undone, and then asked for again, takes one of these
// to tell the decisions apart. The server has no need to read it.
pub type DecisionId = Text
