// Drums is at East since 09:12 in most of these, so it's due to leave at 09:17.
import test_tabs { BrowserTab, css }
import server/scenarios { kill, start, wait }
import ./festival { Festival, drums_at_east, gathered, set_clock }
import ./holds
import ./main { play }
import ./troupes

data Screens { office: BrowserTab, drums_phone: BrowserTab }

fn Screens.new(spring: Festival) -> Screens {
  Screens {
    office: spring.open(spring.admin, :board),
    drums_phone: spring.open(spring.drums.marshal, :marshal),
  }
}

// Whether Drums is marked overdue at that time. Every screen has to agree, and mark nobody else.
fn Screens.mark_drums_at(self, clock: Str) -> Bool {
  set_clock(clock)
  count = @drums_phone.count(css("article .overdue", text: "Overdue"))
  expect @office.texts(css("tr:has(.overdue) b")) == List<Text>.filled(count, "1. Drums")
  expect @office.texts(css(".overdue-troupes")) == List<Text>.filled(count, "Overdue: Drums")
  count == 1
}

test "a troupe is overdue once it's more than 15 minutes past due, until it moves"
    with scenarios, test_tabs {
  play(() => {
    spring = drums_at_east()
    screens = Screens(spring)
    expect not screens.mark_drums_at("09:32")
    expect screens.mark_drums_at("09:33")
    spring.leave(spring.drums, "East")
    expect not screens.mark_drums_at("09:34")

    // It's now due at South at 09:53.
    expect not screens.mark_drums_at("10:08")
    expect screens.mark_drums_at("10:09")
    spring.arrive(spring.drums, "Home")
    expect not screens.mark_drums_at("15:00")
  })
}

test "a hold or rites excuse a troupe, and their end gives it another 15 minutes"
    with scenarios, test_tabs {
  is_held = each(true, false)
  play(() => {
    spring = drums_at_east()
    if is_held {
      hold_id = spring.hold_at(spring.drums, "East")
      expect not Screens(spring).mark_drums_at("10:00")
      spring.admin.send(Server.holds.release(spring.drums.id, hold_id))
    } else {
      spring.mark_rites(spring.drums, true)
      expect not Screens(spring).mark_drums_at("10:00")
      spring.mark_rites(spring.drums, false)
    }

    kill()
    start([])
    screens = Screens(spring)
    expect not screens.mark_drums_at("10:15")
    expect screens.mark_drums_at("10:16")
  })
}

test "nobody is overdue once they've withdrawn, or the procession has finished"
    with scenarios, test_tabs {
  play(() => {
    spring = drums_at_east()
    screens = Screens(spring)
    spring.admin.send(Server.troupes.set_withdrawn(spring.drums.id, true))
    expect not screens.mark_drums_at("10:00")
    spring.admin.send(Server.troupes.set_withdrawn(spring.drums.id, false))
    expect screens.mark_drums_at("10:01")
    spring.set_phase(:finished)
    expect not screens.mark_drums_at("10:02")
    spring.set_phase(:under_way)
    expect screens.mark_drums_at("10:03")
  })
}

test "troupes that are overdue are still asked to wait, held and checked in as before"
    with scenarios, test_tabs {
  play(() => {
    spring = gathered()
    spring.arrive(spring.drums, "South")
    spring.leave(spring.lions, "Gate")
    set_clock("12:00")
    office = spring.open(spring.admin, :board)
    expect office.is_visible("Overdue: Drums and Lions")
    office.click("Issue hold for Drums")
    expect office.texts(css(".wait h3")) == ["Drums is held at South"]
    expect office.is_visible("Overdue: Lions")
    spring.arrive(spring.lions, "East")
    wait(5s)
    expect office.count(css(".overdue, .overdue-troupes")) == 0
  })
}
