// A plain model of one procession, written from NOTES.md. It goes by names where the server has
// numbers, and uses none of the server's code. steps.tests compares the two.
import ../share/minutes { Spacing, Stay, Walk }
import ./model { AllowedGap }

pub type Step =
  | arrive(troupe: Text, stop: Text, knows_of_hold: Bool)
  | leave(troupe: Text, stop: Text, knows_of_hold: Bool)
  | mark_rites(troupe: Text, is_performing: Bool)
  | hold(troupe: Text, stop: Text)
  | accept_suggestion(troupe: Text, stop: Text)
  | release(troupe: Text)
  | hold_everyone
  | release_everyone
  | set_withdrawn(troupe: Text, is_withdrawn: Bool)
  | move_troupe(troupe: Text, before: Text?)
  | move_stop(stop: Text, before: Text?)
  | remove_stop(stop: Text)
  | allow(gap: AllowedGap)
  | set_minutes(stop: Text, walk: Walk, stay: Stay)
  | set_start(start: Int?, spacing: Spacing)
  | set_finished(is_finished: Bool)

// What a board says of one troupe. `latest_stop` is the one that it most recently arrived at.
pub data Row {
  name: Text,
  latest_stop: Text? = none,
  has_left: Bool = false,
  is_performing: Bool = false,
  is_withdrawn: Bool = false,
  held_at: Text? = none,
  gap: RowGap? = none,
}

pub data RowGap { follower: Text, stops: Int, is_too_wide: Bool, wait_at: Text? }

// The model's times are minutes since the procession's day began.
pub data Logged { stop: Text, has_left: Bool, at: Int }

// The counts tell a troupe's reports and holds from the ones on an old screen. `resumed_at` is when
// it last ended its rites or was released.
pub data Marching {
  row: Row,
  reports: Int = 0,
  holds: Int = 0,
  was_held_with_everyone: Bool = false,  // by its latest hold
  log: List<Logged> = [],
  resumed_at: Int? = none,
}

pub data Plain {
  route: List<Text> = ["Gate", "East", "South", "West", "North", "Home"],
  allowed_gap: Int = 1,
  start: Int? = none,
  spacing: Int = 2,
  minutes: Map<Text, (Int, Int)> = Map(),  // a stop's walk and stay, if they've been set
  now: Int = 0,
  is_finished: Bool = false,
  line: List<Marching> = ["Drums", "Lions", "Chair"].map(name => Marching { row: Row { name } }),
}

pub fn Plain.rows(self) -> List<Row> { @line.map(it => Row { ..it.row, gap: @gap_behind(it.row) }) }

// The index of the stop that a troupe is at or heading for.
pub fn Plain.next_stop(self, row: Row) -> Int {
  if row.has_left { @reached(row) } else { max(@reached(row) - 1, 0) }
}

pub fn Plain.minutes_of(self, stop: Str) -> (Int, Int) { @minutes.get(stop) else (10, 5) }

pub fn Plain.settings(self) -> (Int, Int?, Int) { (@allowed_gap, @start, @spacing) }

pub fn Plain.reached(self, row: Row) -> Int {
  last = row.latest_stop else return 0
  1 + (@route.find(last) else panic("a stop that was reached has gone"))
}

pub fn Plain.not_held(self) -> List<Text> {
  if not @line.any(it => it.row.held_at is not none and it.was_held_with_everyone) { return [] }
  @rows()
    .filter(
      row => row.held_at is none and not row.is_withdrawn and row.latest_stop != @route.last()
    )
    .map(row => row.name)
}

fn Plain.place_of(self, name: Str) -> Size {
  @line.find_where(it => it.row.name == name) else panic("no such troupe")
}

fn Plain.waiting_place(self, row: Row) -> Text? {
  if row.latest_stop is none or row.is_performing or row.is_withdrawn { return none }
  stop = @route[@next_stop(row)]
  if stop == @route.last() { none } else { stop }
}

fn Plain.gap_behind(self, row: Row) -> RowGap? {
  if @is_finished or row.is_withdrawn { return none }
  follower = (try @line[@place_of(row.name) + 1..].first_where(it => not it.row.is_withdrawn)).row
  stops = @reached(row) - @reached(follower)
  is_too_wide = stops > @allowed_gap or -stops > @allowed_gap
  wait_at = if stops > @allowed_gap { @waiting_place(row) } else { none }
  RowGap { follower: follower.name, stops, is_too_wide, wait_at }
}

// Takes a step that was sent from a screen which showed `seen`. Returns whether it's accepted.
pub fn Plain.take_step(edit self, step: Step, seen: Plain) -> Bool {
  if @is_finished and step is not :set_finished(_) { return false }

  match step {
    :arrive(name, stop, knows) =>
      return @check_in(name, stop, false, knows and @has_same_hold(name, seen))
    :leave(name, stop, knows) =>
      return @check_in(name, stop, true, knows and @has_same_hold(name, seen))
    :mark_rites(name, is_performing) => return @mark_rites(name, is_performing, seen)
    :hold(name, stop) => return @hold(name, stop)
    :accept_suggestion(name, stop) => {
      return @gap_behind(@line[@place_of(name)].row)?.wait_at == stop and @hold(name, stop)
    }
    :release(name) => {
      if not @has_same_hold(name, seen) { return false }
      @line[@place_of(name)].row.held_at = none
      @line[@place_of(name)].resumed_at = @now
    }
    :hold_everyone => for row in @rows() {
      _ = @hold(row.name, @route[@next_stop(row)], with_everyone: true)
    }
    :release_everyone => for row in @rows() { _ = @take_step(:release(row.name), seen) }
    :set_withdrawn(name, is_withdrawn) => {
      edit row = @line[@place_of(name)].row
      row.is_withdrawn = is_withdrawn
      if is_withdrawn { row.held_at = none }
    }
    :move_troupe(name, before) => if before != name {
      moved = @line.remove(@place_of(name))
      @line.insert(if before is some(next) { @place_of(next) } else { @line.size }, moved)
    }
    :move_stop(stop, before) => {
      if not @route.has(stop) or (before is some(next) and not @route.has(next)) { return false }
      if before == stop { return true }
      var route = @route.filter(it => it != stop)
      route.insert(route.find_where(it => it == before) else route.size, stop)
      return @reroute(route)
    }
    :remove_stop(stop) => {
      return @has_same_stop(stop, seen) and @reroute(@route.filter(it => it != stop))
    }
    :set_minutes(stop, walk, stay) => {
      if not @has_same_stop(stop, seen) { return false }
      @minutes[stop] = (walk, stay)
    }
    :set_start(start, spacing) => {
      if seen.settings() != @settings() { return false }
      (@start, @spacing) = (start, spacing)
    }
    :allow(gap) => {
      if seen.settings() != @settings() { return false }
      @allowed_gap = gap
    }
    :set_finished(is_finished) => {
      is_current = seen.is_finished == @is_finished and seen.settings() == @settings()
      if not is_current or is_finished == @is_finished { return false }
      @is_finished = is_finished
      if is_finished {
        for edit troupe in @line { troupe.row.held_at = none }
      }
    }
  }

  true
}

fn Plain.has_same_stop(self, stop: Text, seen: Plain) -> Bool {
  @route.has(stop) and @minutes_of(stop) == seen.minutes_of(stop)
}

fn Plain.has_same_hold(self, name: Str, seen: Plain) -> Bool {
  (now, was) = (@line[@place_of(name)], seen.line[seen.place_of(name)])
  now.row.held_at is not none and was.row.held_at is not none and now.holds == was.holds
}

fn Plain.check_in(edit self, name: Str, stop: Text, has_left: Bool, knows_of_hold: Bool) -> Bool {
  place = @place_of(name)
  was = copy @line[place].row
  if was.is_withdrawn or not @route.has(stop) or (has_left and stop == @route.last()) {
    return false
  }

  if was.latest_stop == stop and was.has_left == has_left { return true }

  is_expected = was.has_left and not has_left and stop == @route[@next_stop(was)]
  is_performing = was.is_performing and is_expected
  var now = Row { ..was, latest_stop: stop, has_left, is_performing }
  if (@reached(now), has_left) < (@reached(was), was.has_left) { return false }
  if was.held_at is some(held_at) and @route[@next_stop(now)] != held_at {
    if not knows_of_hold { return false }
    now.held_at = none
  }

  @line[place].row = now
  @line[place].reports += 1
  @line[place].log.push(Logged { stop, has_left, at: @now })
  true
}

fn Plain.mark_rites(edit self, name: Str, is_performing: Bool, seen: Plain) -> Bool {
  edit troupe = @line[@place_of(name)]
  is_current = seen.line[seen.place_of(name)].reports == troupe.reports
  if not is_current or troupe.row.is_withdrawn or troupe.row.latest_stop is none { return false }
  if troupe.row.is_performing != is_performing { troupe.reports += 1 }
  if troupe.row.is_performing and not is_performing { troupe.resumed_at = @now }
  troupe.row.is_performing = is_performing
  true
}

fn Plain.hold(edit self, name: Str, stop: Text, with_everyone: Bool = false) -> Bool {
  place = @place_of(name)
  if @line[place].row.held_at is not none or @waiting_place(@line[place].row) != stop {
    return false
  }

  @line[place].row.held_at = stop
  @line[place].holds += 1
  @line[place].was_held_with_everyone = with_everyone
  true
}

fn Plain.reroute(edit self, route: List<Text>) -> Bool {
  if route.size < 2 { return false }
  for troupe in @line {
    walked = if troupe.row.latest_stop is none { 0 } else { @next_stop(troupe.row) + 1 }
    if route.size < walked or route[..walked] != @route[..walked] { return false }
    if troupe.row.held_at is some(stop) and stop == route.last() { return false }
  }

  @route = route
  true
}
