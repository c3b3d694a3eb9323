// Changing screens with no signal.
import random
import sim
import test_tabs { BrowserTab, css }
import server/scenarios { checkpoint, wait }
import ./festival { coming, midnight, set_clock, strung_out, time_of }
import ./main { play }

fn is_marked_out_of_date(tab: BrowserTab) -> Bool {
  tab.screen().contains("couldn't be brought up to date")
}

fn board_times(tab: BrowserTab) -> List<Text> {
  tab.texts(css("td .expected")) + tab.texts(css(".last-expected strong"))
}

test "times count on across screens, which say that they're out of date until they catch up"
    with scenarios, test_tabs {
  set_time_limit(2m)
  play(() => {
    spring = strung_out()
    phone = spring.open(spring.host, :temple)
    phone.resize(390, 800)
    phone.set_network(:offline)
    wait(30m + 20s)
    expect is_marked_out_of_date(phone) and not phone.is_visible("Dismiss")

    phone.click("Board")
    wait(10s)
    expect board_times(phone) == [
      "Expected at South at 10:03",
      "Expected at East at 09:43",
      "Expected at East at 09:53",
      "11:08",
    ]
    expect phone.is_visible("Overdue: Drums and Lions") and is_marked_out_of_date(phone)

    wait(10m - 10s)
    phone.back()
    wait(10s)
    expect coming(phone) == ["Drums: 10:13", "Lions: 10:18", "Chair: 10:28"]
    expect is_marked_out_of_date(phone)
    phone.forward()
    wait(10s)
    expect board_times(phone) == [
      "Expected at South at 10:13",
      "Expected at East at 09:53",
      "Expected at East at 10:03",
      "11:18",
    ]
    expect is_marked_out_of_date(phone)

    spring.arrive(spring.lions, "East")
    phone.set_network(:ok)
    wait(10s)
    expect phone.is_visible("Overdue: Drums") and not is_marked_out_of_date(phone)
  })
}

test "the time counts on under the log, which shows none that's expected"
    with scenarios, test_tabs {
  play(() => {
    spring = strung_out()
    phone = spring.open(spring.lions.marshal, :log)
    phone.resize(390, 800)
    phone.set_network(:offline)
    wait(30m + 20s)
    phone.click("Check in")
    wait(10s)
    for text in ["On the way to East", "Expected at East at 09:43", "Overdue"] {
      expect phone.is_visible(text)
    }

    expect is_marked_out_of_date(phone)
  })
}

test "no notice covers a phone's bottom bar" with scenarios, test_tabs {
  play(() => {
    spring = strung_out()
    phone = spring.open(spring.drums.marshal, :marshal)
    phone.resize(390, 800)
    phone.set_network(:offline)
    wait(1m)
    expect is_marked_out_of_date(phone)
    phone.click("Leaving East")
    wait(1m)
    expect phone.screen().contains("The server can't be reached.")

    bar = phone.bounding_box(css("header nav"))
    expect not phone.bounding_boxes(css("#notices, .out-of-date")).any(box => box.overlaps(bar))
  })
}

// The minute of the day that a screen takes it to be, if it has times. Chair is due to leave Gate,
// so it's expected at South in 35 minutes and at Home in 85.
fn minute_shown(tab: BrowserTab) -> Int? {
  last = try tab.texts(css(".last-expected strong")).first()
  time_of(last).ms_since_midnight() / 60_000 - if tab.is_visible("The board") { 85 } else { 35 }
}

fn true_minute() -> Int { (Moment.from_ms(checkpoint().at) - midnight) / 1m }

test "whichever way screens change, the time keeps up, and being offline shows" (seed: sim.Seed)
    with scenarios, test_tabs {
  set_time_limit(2m)
  play(() => {
    spring = strung_out()
    set_clock("09:20")
    tab = spring.host.open_tab("/")
    tab.click(css("a.procession"))
    var rng = random.new(seed), is_offline = false, latest = 0, depth = 1, deepest = 1
    for _ in 0..30 {
      was_in_procession = tab.is_visible("Log")
      match rng.below(8) {
        0 => {
          is_offline = not is_offline
          tab.set_network(if is_offline { :offline } else { :ok })
          wait(45s)
        }
        1 => wait(30s * (1 + rng.below(12)))
        2 | 3 => if depth > 0 {
          tab.back()
          depth -= 1
        }
        4 => if depth < deepest {
          tab.forward()
          depth += 1
        }
        else => if was_in_procession {
          tab.click(css("nav a:not([aria-current])", text: other_screen(tab, edit rng)))
          depth += 1
          deepest = depth
        }
      }

      wait(5s)
      expect is_marked_out_of_date(tab) == is_offline
      if was_in_procession and depth > 0 { expect not tab.screen().contains("can't be reached") }
      if minute_shown(tab) is some(minute) {
        expect max(latest, true_minute() - 1) <= minute <= true_minute()
        latest = minute
      }
    }
  })
}

fn other_screen(tab: BrowserTab, edit rng: random.Rng) -> Text {
  others = tab.texts(css("nav a:not([aria-current])"))
  copy others[rng.below(others.size)]
}

test "leaving the procession and coming back doesn't set the time back" with scenarios, test_tabs {
  play(() => {
    spring = strung_out()
    set_clock("09:20")
    tab = spring.host.open_tab("/")
    tab.click(css("a.procession"))
    tab.back()
    wait(2m)
    tab.set_network(:offline)
    wait(2m + 20s)
    tab.forward()
    expect minute_shown(tab) == 9 * 60 + 24 and is_marked_out_of_date(tab)
  })
}

test "a screen follows a server whose clock is set back" with scenarios, test_tabs {
  play(() => {
    spring = strung_out()
    set_clock("11:00")
    tab = spring.open(spring.host, :board)
    expect minute_shown(tab) == 11 * 60
    set_clock("10:00")
    wait(30s)
    expect minute_shown(tab) == 10 * 60
  })
}
