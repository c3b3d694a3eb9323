// The rows that the server saves. A form shows the message that follows each `where`.
import time
import ../share/minutes { Spacing, Stay, Walk, default_spacing, default_stay, default_walk }
import ../share/position { Position, StopIndex }

pub const max_troupes = 100

pub type Name = Text
  where not it.is_blank() and it.char_count() <= 60, "Enter a name of up to 60 characters."

pub type Note = Text where it.char_count() <= 200, "Keep the message to 200 characters."

// How many stops a troupe may fall behind the one ahead before that one is asked to wait.
pub type AllowedGap = Int where 0 <= it <= 20, "Choose from 0 to 20 stops."

pub table Phase | label: Str {
  planning      | "Being planned"
  under_way     | "Under way"
  finished      | "Finished"
}

// A host temple. One that's visited twice is two stops.
pub data Stop {
  id: Text,
  name: Name,
  host_id: Text? = none,
  walk: Walk = default_walk,
  stay: Stay = default_stay,
}

pub data Procession {
  name: Name,
  day: time.Date,
  allowed_gap: AllowedGap,
  start: time.TimeOfDay? = none,  // when the head leaves the first stop, in Taiwan time
  spacing: Spacing = default_spacing,
  phase: Phase = :planning,
  stops: List<Stop> = [],   // in the order that they're visited
  lineup: List<Text> = [],  // the troupes' ids, in marching order
}

pub table Kind | label: Str {
  musicians    | "Musicians"
  performers   | "Performers"
  sedan_chair  | "Sedan chair"
}

// What a troupe's marshal last reported.
pub data Progress {
  position: Position = :gathering,
  is_performing_rites: Bool = false,
  reported_at: Moment? = none,
}

// A coordinator's request that a troupe go no farther than `stop`.
pub data Hold {
  id: Text,
  stop: StopIndex,
  note: Note,
  issued_at: Moment,
  is_acknowledged: Bool = false,
  is_for_everyone: Bool = false,  // whether "Hold everyone" issued it
}

// A check-in that moved a troupe to `position`, and the server's time when it came.
pub data LogEntry { position: Position, at: Moment }

pub data Troupe {
  procession_id: Text,
  name: Name,
  kind: Kind,
  marshal_id: Text? = none,
  is_withdrawn: Bool = false,
  progress: Progress = Progress {},
  hold: Hold? = none,
  released_at: Moment? = none,  // when a coordinator last released a hold on it
  log: List<LogEntry> = [],     // oldest first
}

// It's none if the marshal skipped that check-in, or sent it before there was a log.
pub fn Troupe.logged_at(self, position: Position) -> Moment? {
  @log.first_where(entry => entry.position == position)?.at
}

pub fn Troupe.released(self, at: Moment) -> Troupe {
  Troupe { ..self, hold: none, released_at: at }
}
