// Sends random steps to the server, some from old screens, and compares it with plain.tests.
import calls { Seen }
import random
import sim
import time
import server/scenarios { kill, start, wait }
import ./board { Board, BoardTroupe }
import ./everyone
import ./festival { Festival, edited, midnight, set_clock, set_clock_to, under_way }
import ./holds
import ./logs
import ./main { play }
import ./plain { Logged, Plain, Row, RowGap, Step }
import ./processions { Settings }
import ./reports
import ./stops { PlannedStop }
import ./troupes

// What someone was last shown, and the model as it was then. `route` keeps the removed stops.
pub data Screen { spring: Festival, route: List<PlannedStop>, shown: Board, plain: Plain }

pub fn Screen.new(spring: Festival) -> Screen {
  route = spring.admin.send(Server.stops.list(spring.id))
  Screen { spring, route, shown: spring.saved_board(), plain: Plain {} }
}

pub fn Screen.refreshed(self, plain: Plain) -> Screen {
  listed = @spring.admin.send(Server.stops.list(@spring.id))
  route = @route.map(stop => listed.first_where(it => it.id == stop.id) else stop)
  Screen { ..self, route, shown: @spring.saved_board(), plain }
}

fn Screen.stop(self, name: Str) -> PlannedStop {
  copy (@route.first_where(stop => stop.details.name == name) else panic("no such stop"))
}

fn Screen.troupe(self, name: Str) -> BoardTroupe {
  copy (@shown.troupes.first_where(troupe => troupe.name == name) else panic("no such troupe"))
}

// Returns whether the step was accepted. A refusal has to be one that's meant, and not a 500.
pub fn Screen.send(self, step: Step) -> Bool {
  status = @post(step).status()
  expect status is 200 | 400..=499
  status == 200
}

fn Screen.post(self, step: Step) -> scenarios.Reply {
  (admin, id, summary) = (@spring.admin, @spring.id, @shown.summary)
  match step {
    :arrive(name, stop, knows) => @check_in(name, :arrived(@stop(stop).id), knows)
    :leave(name, stop, knows) => @check_in(name, :left(@stop(stop).id), knows)
    :mark_rites(name, is_performing) => @marshal(name).post_call(
      Server.reports.mark_rites(@troupe(name).id, Seen.of(@troupe(name).progress), is_performing)
    )
    :hold(name, stop) => admin.post_call(Server.holds.issue(@troupe(name).id, @stop(stop).id, ""))
    :accept_suggestion(name, stop) =>
      admin.post_call(Server.holds.accept_suggestion(@troupe(name).id, @stop(stop).id))
    :release(name) =>
      admin.post_call(Server.holds.release(@troupe(name).id, @troupe(name).hold?.id else ""))
    :hold_everyone => admin.post_call(Server.everyone.hold(id, ""))
    :release_everyone =>
      admin.post_call(Server.everyone.release(id, @shown.troupes.filter_map(it => it.hold?.id)))
    :set_withdrawn(name, is_withdrawn) =>
      admin.post_call(Server.troupes.set_withdrawn(@troupe(name).id, is_withdrawn))
    :move_troupe(name, before) =>
      admin.post_call(Server.troupes.move(@troupe(name).id, before.map(next => @troupe(next).id)))
    :move_stop(stop, before) =>
      admin.post_call(Server.stops.move(id, @stop(stop).id, before.map(next => @stop(next).id)))
    :remove_stop(stop) => admin.post_call(Server.stops.remove(id, Seen.of(@stop(stop))))
    :allow(gap) => admin.post_call(Server.processions.update(id, edited(summary.settings, it => {
      it.allowed_gap = gap
    })))
    :set_minutes(stop, walk, stay) => {
      change = edited(@stop(stop).details, it => { (it.walk, it.stay) = (walk, stay) })
      admin.post_call(Server.stops.update(id, @stop(stop).id, change))
    }
    :set_start(minute, spacing) => {
      starts_at = minute.map(it => time.TimeOfDay.from_ms_since_midnight(60_000 * it))
      change = edited(summary.settings, it => { (it.start, it.spacing) = (starts_at, spacing) })
      admin.post_call(Server.processions.update(id, change))
    }
    :set_finished(is_finished) => admin.post_call(
      Server.processions.set_phase(
        Seen.of(summary),
        if is_finished { :finished } else { :under_way },
      )
    )
  }
}

fn Screen.marshal(self, name: Str) -> scenarios.TestClient {
  id = @troupe(name).id
  copy [@spring.drums, @spring.lions, @spring.chair].filter(it => it.id == id)[0].marshal
}

fn Screen.check_in(
  self,
  name: Str,
  report: reports.CheckIn,
  knows_of_hold: Bool,
) -> scenarios.Reply {
  troupe = @troupe(name)
  despite_hold = if knows_of_hold { troupe.hold?.id } else { none }
  @marshal(name).post_call(Server.reports.check_in(troupe.id, report, despite_hold))
}

// What's compared of a board and the model.
pub data Sight {
  route: List<SeenStop>,
  rows: List<Row>,
  allowed_gap: Int,
  start: Int?,  // in minutes since the day began
  spacing: Int,
  is_finished: Bool,
}

pub data SeenStop { name: Text, walk: Int, stay: Int }

pub fn expected(plain: Plain) -> Sight {
  Sight {
    route: plain.route.map(name => {
      (walk, stay) = plain.minutes_of(name)
      SeenStop { name, walk, stay }
    }),
    rows: plain.rows(),
    allowed_gap: plain.allowed_gap,
    start: plain.start,
    spacing: plain.spacing,
    is_finished: plain.is_finished,
  }
}

pub fn actual(shown: Board) -> Sight {
  route = shown.stops.map(stop => stop.name)
  rows = shown.troupes.map(troupe => Row {
    name: troupe.name,
    latest_stop: if troupe.progress.position is :at(stop) | :left(stop) {
      route[stop]
    } else {
      none
    },
    has_left: troupe.progress.position is :left(_),
    is_performing: troupe.progress.is_performing_rites,
    is_withdrawn: troupe.is_withdrawn,
    held_at: troupe.hold.map(hold => route[hold.stop]),
    gap: troupe.gap.map(gap => RowGap {
      follower: shown.troupes[gap.follower].name,
      stops: gap.stops,
      is_too_wide: gap.is_too_wide,
      wait_at: gap.wait_at.map(stop => route[stop]),
    }),
  })

  Settings { allowed_gap, start: starts_at, spacing, .. } = shown.summary.settings
  Sight {
    route: shown.stops.map(stop => SeenStop { name: stop.name, walk: stop.walk, stay: stop.stay }),
    rows,
    allowed_gap,
    start: starts_at.map(it => it.ms_since_midnight() / 60_000),
    spacing,
    is_finished: shown.summary.phase is :finished,
  }
}

fn Screen.logs(self) -> List<List<Logged>> {
  @shown.troupes.map(troupe => {
    @spring.admin.send(Server.logs.of_troupe(@spring.id, troupe.id)).flat_map(visit => {
      [(false, visit.arrived), (true, visit.left)].filter_map(((has_left, at)) => {
        some(Logged { stop: visit.name, has_left, at: ((try at) - midnight) / 1m })
      })
    })
  })
}

// Most steps name the stop that their troupe is at or heading for, so that many are accepted.
pub fn random_step(edit rng: random.Rng, seen: Plain) -> Step {
  if seen.is_finished and rng.below(2) == 0 { return :set_finished(false) }
  (rows, all_stops) = (seen.rows(), Plain {}.route)
  (row, other) = (rows[rng.below(3)], rows.get(rng.below(4))?.name)
  (name, any_stop) = (row.name, all_stops[rng.below(6)])
  stop = if rng.below(6) == 0 { any_stop } else { seen.route[seen.next_stop(row)] }
  match rng.below(36) {
    0..=4 => :arrive(name, stop, rng.below(2) == 0)
    5..=9 => :leave(name, stop, rng.below(2) == 0)
    10..=12 => :mark_rites(name, not row.is_performing)
    13..=16 => :hold(name, stop)
    17..=19 => :accept_suggestion(name, stop)
    20 | 21 => :release(name)
    22 | 23 => :set_withdrawn(name, not row.is_withdrawn and rng.below(2) == 0)
    24 => :move_troupe(name, other)
    25 => :move_stop(any_stop, all_stops.get(rng.below(7)))
    26 | 27 => :remove_stop(any_stop)
    28 => :allow(rng.below(3))
    29 | 30 => :set_minutes(any_stop, 1 + rng.below(30), rng.below(20))
    31 => :set_start(if rng.below(4) == 0 { none } else { rng.below(1440) }, rng.below(20))
    32 => :hold_everyone
    33 | 34 => :release_everyone
    else => :set_finished(not seen.is_finished)
  }
}

test "the server agrees with a plain model, however old the screens are" (seed: sim.Seed)
    with scenarios {
  play(() => {
    set_clock("08:00")
    var rng = random.new(seed), plain = Plain { now: 8 * 60 }, screen = Screen(under_way())
    for _ in 0..80 {
      plain.now += 1 + rng.below(20)
      set_clock_to(midnight + 1m * plain.now)
      step = random_step(edit rng, screen.plain)
      expect (step, screen.send(step)) == (step, plain.take_step(step, screen.plain))
      if rng.below(80) == 0 {
        kill()
        start([])
      }

      wait(1s)
      latest = screen.refreshed(plain)
      expect actual(latest.shown) == expected(plain)
      expect latest.logs() == plain.line.map(troupe => troupe.log)
      if rng.below(3) > 0 { screen = latest }
    }
  })
}
