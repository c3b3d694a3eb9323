// Which check-ins end a troupe's rites, and what the board says meanwhile.
import test_tabs { css }
import server/scenarios { wait }
import ./festival { followers_at_gate }
import ./main { play }

test "rites that were marked on the road go on when the troupe arrives" with scenarios, test_tabs {
  play(() => {
    spring = followers_at_gate()
    spring.leave(spring.drums, "East")
    phone = spring.open(spring.drums.marshal, :marshal)
    phone.click("Performing rites")
    phone.click("Arrived at South")
    arrived = spring.progress(spring.drums)
    expect arrived.position == :at(2) and arrived.is_performing_rites

    office = spring.open(spring.admin, :board)
    expect office.texts(css("td .behind.danger")) == ["Lions is 2 stops behind"]
    expect office.texts(css(".wait h3")) == ["A gap is open behind Drums"]
    expect spring.hold_at(spring.drums, "South") fails e
      and e.message == "Drums is performing rites, and can't be held until they end."

    wait(5s)
    spring.arrive(spring.drums, "South")
    expect spring.arrive(spring.drums, "East") fails e and e.message.contains("farther along")
    expect spring.progress(spring.drums) == arrived

    phone.click("Rites have ended")
    wait(5s)
    expect office.texts(css(".wait h3")) == ["Drums should wait at South"]
  })
}

test "leaving a stop, or skipping to a later one, ends the rites" with scenarios, test_tabs {
  way = each("arrives and leaves", "only leaves", "skips from the road", "skips from a temple")
  play(() => {
    spring = followers_at_gate()
    drums = spring.drums
    spring.arrive(drums, "East")
    if way != "skips from a temple" { spring.leave(drums, "East") }
    spring.mark_rites(drums, true)
    match way {
      "arrives and leaves" => {
        spring.arrive(drums, "South")
        spring.leave(drums, "South")
      }
      "only leaves" => spring.leave(drums, "South")
      "skips from the road" => spring.arrive(drums, "West")
      else => spring.arrive(drums, "South")
    }

    expect not spring.progress(drums).is_performing_rites
    stop = if way == "skips from a temple" { "South" } else { "West" }
    expect spring.open(spring.admin, :board).texts(css(".wait h3"))
      == ["Drums should wait at {stop}"]
  })
}

test "a troupe that was held before its rites arrives both held and performing"
    with scenarios, test_tabs {
  play(() => {
    spring = followers_at_gate()
    spring.leave(spring.drums, "East")
    hold_id = spring.hold_at(spring.drums, "South")
    spring.mark_rites(spring.drums, true)
    spring.arrive(spring.drums, "South")
    expect spring.leave(spring.drums, "South") fails e and e.message.contains("to wait at South")
    expect spring.hold_on(spring.drums)?.id == hold_id
    expect spring.open(spring.admin, :board).texts(css("td .badge")) == ["Rites", "Held"]
  })
}
