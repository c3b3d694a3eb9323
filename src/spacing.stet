// Measures the gaps between troupes, and decides who should wait and where.
import ../share/position { Position }
import ./model { AllowedGap, Progress, Troupe }

// The gap behind one troupe. `stops` is negative if the follower has arrived at more of them, but
// it can also overtake just by leaving a temple first. `wait_at` is the stop where it's suggested
// that the troupe wait.
pub data Gap { follower: Size, stops: Int, is_too_wide: Bool, is_overtaken: Bool, wait_at: Int? }

// Gives the gap behind the troupe at `place` in the marching order. There's none behind the last
// troupe, or one that has withdrawn.
pub fn gap_behind(line: [Troupe], place: Size, allowed: AllowedGap, stop_count: Size) -> Gap? {
  require place < line.size

  // The follower is the very next troupe that's still marching.
  claim (result is none)
    == (line[place].is_withdrawn
      or every later in place + 1..line.size { line[later].is_withdrawn })
  claim if result is some(gap) {
    place < gap.follower < line.size
      and not line[gap.follower].is_withdrawn
      and every between in place + 1..gap.follower { line[between].is_withdrawn }
  }

  // Only arrivals count toward a gap. It can be too wide whichever of the two is in front, and
  // whether or not the troupe can wait.
  claim if result is some(gap) {
    gap.stops
        == latest_stop(line[place].progress.position)
          - latest_stop(line[gap.follower].progress.position)
      and gap.is_too_wide == (gap.stops.abs() > allowed)
  }

  // A wait is suggested just when the follower is more stops behind than is allowed, the troupe
  // isn't performing rites, and it has a stop to wait at before the last.
  claim if result is some(gap) {
    (gap.wait_at is not none)
      == (latest_stop(line[place].progress.position)
            - latest_stop(line[gap.follower].progress.position)
          > allowed
        and not line[place].progress.is_performing_rites
        and not has_left(line[place].progress.position, stop_count - 2))
  }

  // Nobody is sent back to a temple that they've left, or on past one where they could wait, or
  // asked to wait for a troupe that's level with them or ahead.
  claim if result is some(gap) and gap.wait_at is some(stop) {
    not has_left(line[place].progress.position, stop)
      and has_left(line[place].progress.position, stop - 1)
      and line[gap.follower].progress.position.step() < line[place].progress.position.step()
  }

  if line[place].is_withdrawn { return none }
  follower = try next_marching(line, place)
  (leader, behind) = (line[place].progress, line[follower].progress.position)
  stops = leader.position.stops_reached() - behind.stops_reached()
  is_overtaken = behind.step() > leader.position.step()
  wait_at = if stops > allowed { waiting_place(leader, stop_count) } else { none }
  Gap { follower, stops, is_too_wide: stops.abs() > allowed, is_overtaken, wait_at }
}

fn next_marching(line: [Troupe], place: Size) -> Size? {
  for later in place + 1..line.size {
    if not line[later].is_withdrawn { return later }
  }

  none
}

// The stop where a troupe could be asked to wait. There's none before it has checked in, during its
// rites, or once only the last stop is left.
pub fn waiting_place(progress: Progress, stop_count: Size) -> Int? {
  if progress.position is :gathering or progress.is_performing_rites { return none }
  stop = progress.position.nearest_stop()
  if stop < stop_count - 1 { stop } else { none }
}

// The stop that a troupe most recently arrived at, or -1 before its first.
pub spec fn latest_stop(position: Position) -> Int {
  match position {
    :gathering => -1
    :at(stop) | :left(stop) => stop
  }
}

spec fn has_left(position: Position, stop: Int) -> Bool {
  match position {
    :gathering => false
    :at(current) => stop < current
    :left(last) => stop <= last
  }
}
