// The timetable's minutes. A form shows the message that follows each `where`.

pub type Walk = Int where 1 <= it <= 240, "Choose from 1 to 240 minutes."  // from the stop before
pub type Stay = Int where 0 <= it <= 240, "Choose from 0 to 240 minutes."
pub type Spacing = Int where 0 <= it <= 60, "Choose from 0 to 60 minutes."  // between troupes

// Rows that were saved before there was a timetable get these too.
pub const default_walk = 10
pub const default_stay = 5
pub const default_spacing = 2
