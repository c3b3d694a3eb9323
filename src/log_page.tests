import test_tabs { css }
import server/scenarios { wait }
import ./account { signed_in }
import ./festival { address, gathered, log_rows, set_clock, settings }
import ./main { play }
import ./processions
import ./troupes

test "the log screen has a troupe's times and a temple's, also after a withdrawal and the finish"
    with scenarios, test_tabs {
  play(() => {
    spring = gathered()
    tab = spring.open(spring.drums.marshal, :board)
    tab.click("Log")
    spring.skip_to_south()
    drums_log: List<Text> = [
      "1. Gate|08:30|09:00",
      "2. East||",
      "3. South|09:40|",
      "4. West||",
      "5. North||",
      "6. Home||",
    ]
    expect tab.value("Troupe") == spring.drums.id and log_rows(tab) == drums_log

    spring.admin.send(Server.troupes.set_withdrawn(spring.drums.id, true))
    spring.set_phase(:finished)
    tab.type("Temple", "1. Gate")
    expect log_rows(tab) == ["1. Drums|08:30|09:00", "2. Lions|08:30|", "3. Chair|08:30|"]
    tab.type("Troupe", "1. Drums")
    expect log_rows(tab) == drums_log

    // A host's opens at their own temple.
    expect log_rows(spring.open(spring.host, :log))
      == ["1. Drums|09:40|", "2. Lions||", "3. Chair||"]
  })
}

test "a host sees when those who are here arrived, and when those who have passed left"
    with scenarios, test_tabs {
  play(() => {
    spring = gathered()
    tab = spring.open(spring.host, :temple)
    set_clock("09:35")
    spring.arrive(spring.drums, "South")
    set_clock("13:47")
    expect tab.texts(css(".here .logged")) == ["Arrived 09:35"]

    spring.leave(spring.drums, "South")
    spring.arrive(spring.lions, "West")
    set_clock("23:59")
    wait(6m)
    spring.arrive(spring.drums, "West")
    spring.leave(spring.chair, "South")
    wait(5s)
    expect tab.texts(css(".passed b")) == ["Drums", "Lions", "Chair"]
    expect tab.texts(css(".passed .logged"))
      == ["Arrived 09:35 · Left 13:47", "", "Left 00:05 on 2 March"]
  })
}

test "the log of a procession that has no troupes says so" with scenarios, test_tabs {
  play(() => {
    admin = signed_in("admin")
    id = admin.send(Server.processions.create(settings("Spring")))
    expect admin.open_tab(address(id, :log)).is_visible("There are no troupes yet.")
  })
}
