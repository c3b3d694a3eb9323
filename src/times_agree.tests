// Sends random steps at random times, and compares the screens' times with plain_times.tests.
import random
import sim
import test_tabs { BrowserTab, css }
import server/scenarios { wait }
import ./festival { midnight, set_clock, set_clock_to, under_way }
import ./main { play }
import ./plain { Plain }
import ./plain_times { expected, is_overdue }
import ./steps { Screen, random_step }

fn clock(minute: Int) -> Text {
  date = if minute < 1440 { "" } else { " on {1 + minute / 1440} March" }
  "{(minute / 60 % 24).zero_pad(2)}:{(minute % 60).zero_pad(2)}{date}"
}

// What's said of a troupe and a stop that it has yet to reach.
fn said(plain: Plain, place: Int, stop: Int, words: Str) -> Text? {
  if expected(plain, place, stop) is some(minute) { return "{words} at {clock(minute)}" }
  "Held at {try plain.line[place].row.held_at}"
}

fn coming_to(plain: Plain, stop: Int) -> List<Int> {
  [0, 1, 2].filter(place => {
    row = plain.line[place].row
    not row.is_withdrawn and plain.reached(row) <= stop
  })
}

fn last_at(plain: Plain, stop: Int) -> List<Text> {
  times = coming_to(plain, stop).map(place => expected(plain, place, stop))
  if plain.is_finished or times.is_empty() { return [] }
  if times.has(none) { return ["Not known"] }
  [clock(times.filter_map(time => time).max() else panic("there's one at least"))]
}

fn check_board(tab: BrowserTab, plain: Plain) {
  end = plain.route.size - 1
  expect tab.texts(css(".last-expected strong")) == last_at(plain, end)
  expect tab.texts(css("td .expected")) == coming_to(plain, end).filter_map(place => {
    next = plain.reached(plain.line[place].row)
    said(plain, place, next, "Expected at {plain.route[next]}")
  })

  overdue = [0, 1, 2].filter(place => is_overdue(plain, plain.line[place]))
  expect tab.texts(css("tr:has(.overdue) b"))
    == overdue.map(place => "{place + 1}. {plain.line[place].row.name}")
}

fn check_temple(tab: BrowserTab, plain: Plain, stop: Int) {
  tab.type("Temple", "{stop + 1}. {plain.route[stop]}")
  expect tab.texts(css(".last-expected strong")) == last_at(plain, stop)
  nearest_first = coming_to(plain, stop).sorted_by(place => plain_times.turn(plain, place))
  expect tab.texts(css(".coming .expected"))
    == nearest_first.filter_map(place => said(plain, place, stop, "Expected"))
}

test "the screens' times agree with a plain model" (seed: sim.Seed) with scenarios, test_tabs {
  set_time_limit(2m)
  play(() => {
    set_clock("08:00")
    spring = under_way()
    office = spring.open(spring.admin, :board)
    temple = spring.open(spring.admin, :temple)
    var rng = random.new(seed), plain = Plain { now: 8 * 60 }, screen = Screen(spring)
    for _ in 0..50 {
      plain.now += 1 + rng.below(10)
      set_clock_to(midnight + 1m * plain.now)
      step = random_step(edit rng, plain)
      expect (step, screen.send(step)) == (step, plain.take_step(step, screen.plain))

      plain.now += rng.below(10)
      set_clock_to(midnight + 1m * plain.now + 30s)
      wait(3s)
      screen = screen.refreshed(plain)
      check_board(office, plain)
      check_temple(temple, plain, rng.below(plain.route.size))
    }
  })
}
