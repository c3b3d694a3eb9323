// Scatters the troupes along the route, in any order, and compares the screens with where they are.
import random
import sim
import test_tabs { css }
import server/scenarios { wait }
import ./festival { Festival, route, under_way }
import ./main { play }
import ./people { id_of }
import ./stops

const troupe_names: List<Text> = ["Drums", "Lions", "Chair"]

// A spot is 0 before the first check-in, and then counts the temples and the roads between them.
const last_spot = 11

fn temples_reached(spot: Int) -> Int { (spot + 1) / 2 }

// Moves one troupe up to six spots on, and gives the screens time to follow.
fn advance(spring: Festival, edit rng: random.Rng, edit spots: List<Int>) {
  place = rng.below(3)
  spots[place] = min(spots[place] + 1 + rng.below(1 + rng.below(6)), last_spot)
  troupe = [spring.drums, spring.lions, spring.chair][place]
  stop = route[temples_reached(spots[place]) - 1]
  if spots[place] % 2 == 1 { spring.arrive(troupe, stop) } else { spring.leave(troupe, stop) }
  wait(5s)
}

test "an empty stretch that's wider than is allowed is drawn, and never called together" (
  seed: sim.Seed,
) with scenarios, test_tabs {
  play(() => {
    spring = under_way()
    tab = spring.open(spring.host, :board)
    var rng = random.new(seed), spots: List<Int> = [0, 0, 0]
    for _ in 0..10 {
      advance(spring, edit rng, edit spots)
      road = spots.sorted()
      for (back, front) in [(road[0], road[1]), (road[1], road[2])] {
        if temples_reached(front) - temples_reached(back) <= 1 { continue }
        expect not tab.is_visible("The line is together. Nobody needs to wait.")
        for spot in max(back, 1)..front {
          expect tab.count(css("[data-step='{spot}'] .onward.gap")) == 1
        }
      }
    }
  })
}

test "a host is shown who comes next to each of their stops" (seed: sim.Seed)
    with scenarios, test_tabs {
  play(() => {
    spring = under_way()
    var rng = random.new(seed), spots: List<Int> = [0, 0, 0], hosted: List<Int> = []
    for index, stop in spring.admin.send(Server.stops.list(spring.id)) {
      if stop.details.host_id is none and rng.below(2) == 0 { continue }
      spring.change_stop(stop.details.name, it => { it.host_id = id_of(spring.admin, "hui") })
      hosted.push(index)
    }

    tab = spring.open(spring.host, :temple)
    for _ in 0..10 {
      advance(spring, edit rng, edit spots)
      expected = hosted.filter_map(stop => {
        nearest = try spots.filter(spot => temples_reached(spot) <= stop).max()
        some(copy troupe_names[try spots.find(nearest)])
      })

      expect tab.texts(css(".next b")) == expected
    }
  })
}

test "what's said of a following troupe fits where the two are" (seed: sim.Seed)
    with scenarios, test_tabs {
  play(() => {
    spring = under_way()
    tab = spring.open(spring.host, :board)
    var rng = random.new(seed), spots: List<Int> = [0, 0, 0]
    for _ in 0..10 {
      advance(spring, edit rng, edit spots)
      said = tab.texts(css("td .behind"))
      for place in 0..2 {
        (leader, follower) = (spots[place], spots[place + 1])
        behind = temples_reached(leader) - temples_reached(follower)
        expect said[place].contains("overtaken") == (follower > leader)
        expect said[place].contains("close by") == (behind == 0 and 0 < follower <= leader)
        expect said[place].contains("is {behind.with_noun("stop", "stops")} behind") == (behind > 0)
      }
    }
  })
}
