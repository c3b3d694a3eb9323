// The warnings beside a marshal or a host whose account is disabled.
import random
import sim
import test_tabs { BrowserTab, css }
import server/scenarios { wait }
import ./account { signed_in }
import ./festival { Festival, Page, followers_at_gate, route }
import ./main { play }
import ./people { id_of }

fn set_disabled(spring: Festival, name: Str, is_disabled: Bool) {
  spring.admin.send(Server.people.set_disabled(id_of(spring.admin, name), is_disabled))
}

// The line under each stop or troupe that has the warning.
fn warnings(tab: BrowserTab) -> List<Text> {
  tab.texts(css(".named small")).filter(line => line.contains("Account disabled"))
}

test "a coordinator is warned of a disabled marshal or host until they're enabled or replaced"
    with scenarios, test_tabs {
  set_time_limit(2m)
  play(() => {
    spring = followers_at_gate()
    spring.arrive(spring.drums, "South")
    plan = spring.open(spring.admin, :plan)
    office = spring.open(spring.admin, :board)
    board_before = spring.saved_board()
    for name in ["bo", "hui"] { set_disabled(spring, name, true) }
    wait(5s)
    expect warnings(plan) == ["hui Account disabled", "bo Account disabled"]
    expect office.texts(css("td small")) == ["ann", "bo Account disabled", "cy"]
    expect spring.saved_board() == board_before
    for page in [Page.board, :marshal, :temple, :plan] {
      phone = spring.open(spring.drums.marshal, page)
      wait(5s)
      expect not phone.screen().contains("Account disabled")
    }

    plan.click("Change Lions")
    plan.click("Edit")
    plan.type("Name", "Great Lions")
    plan.click("Save")
    expect plan.texts(css(".lineup b"))[1] == "Great Lions"
    expect warnings(plan) == ["hui Account disabled", "bo Account disabled"]

    set_disabled(spring, "bo", false)
    wait(5s)
    expect warnings(plan) == ["hui Account disabled"] and warnings(office) == []
    signed_in("bo").send(spring.lions.check_in(:arrived(spring.stop_id("East"))))

    spring.change_stop("South", it => { it.host_id = spring.chair.marshal_id })
    wait(5s)
    expect warnings(plan) == []
  })
}

// What a coordinator should read where someone is named, or else `nobody`.
fn line_for(name: Text?, disabled: Set<Text>, nobody: Str) -> Text {
  person = name else return nobody
  if disabled.has(person) { "{person} Account disabled" } else { person }
}

// Ann keeps Drums and her account, so that her board can be watched throughout.
test "whoever is disabled, enabled or replaced, just the right names have a warning" (
  seed: sim.Seed,
) with scenarios, test_tabs {
  play(() => {
    spring = followers_at_gate()
    plan = spring.open(spring.admin, :plan)
    office = spring.open(spring.admin, :board)
    phone = spring.open(spring.drums.marshal, :board)
    others: List<Text> = ["bo", "cy", "hui"]
    var rng = random.new(seed), disabled = Set<Text>()
    var marshals: List<Text?> = ["ann", "bo", "cy"]
    var hosts: List<Text?> = [none, none, "hui", none, none, none]
    for _ in 0..12 {
      chosen = others.get(rng.below(4))
      chosen_id = chosen.map(name => id_of(spring.admin, name))
      match rng.below(4) {
        0 => {
          place = 1 + rng.below(2)
          spring.change_troupe(spring.lineup_names()[place], it => { it.marshal_id = chosen_id })
          marshals[place] = chosen
        }
        1 => {
          index = rng.below(6)
          spring.change_stop(route[index], it => { it.host_id = chosen_id })
          hosts[index] = chosen
        }
        else => if chosen is some(name) {
          set_disabled(spring, name, not disabled.has(name))
          if disabled.has(name) { disabled.swap_remove(name) } else { disabled.add(name) }
        }
      }

      wait(5s)
      expect plan.texts(css(".route small")) == hosts.map(it => line_for(it, disabled, "No host"))
      expect plan.texts(css(".lineup small"))
        == marshals.map(it => line_for(it, disabled, "No marshal, so it can't check in"))
      expect office.texts(css("td small"))
        == marshals.map(it => line_for(it, disabled, "No marshal"))
      expect phone.texts(css("td small")) == marshals.map(it => line_for(it, Set(), "No marshal"))
    }
  })
}
