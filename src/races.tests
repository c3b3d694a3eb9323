// Several people act at once, from screens that showed the same board.
import random
import sim
import tasks
import server/scenarios { wait }
import ./festival { under_way }
import ./main { play }
import ./plain { Plain, Step }
import ./shuffles { orders }
import ./steps { Screen, actual, expected, random_step }

// Sends each step after its delay, and returns which were accepted.
fn send_together(screen: Screen, steps: [Step], delays: [Duration]) -> List<Bool> {
  tasks.map_index(steps.size, i => {
    sim.sleep(delays[i])
    screen.send(steps[i])
  })
}

// The model after taking the steps in this order, if it accepts the ones that the server did.
fn replayed(seen: Plain, steps: [Step], order: [Int], accepted: [Bool]) -> Plain? {
  var plain = copy seen
  for i in order {
    if plain.take_step(steps[i], seen) != accepted[i] { return none }
  }

  plain
}

// Each is what has happened so far, and four steps that can get in each other's way.
const clashes: List<(List<Step>, List<Step>)> = [
  (
    [:arrive("Drums", "North", false)],
    [
      :hold("Drums", "North"), :remove_stop("Home"), :leave("Drums", "North", false),
      :set_withdrawn("Drums", true),
    ],
  ),
  (
    [:arrive("Drums", "South", false)],
    [
      :accept_suggestion("Drums", "South"), :mark_rites("Drums", true),
      :arrive("Lions", "East", false), :hold("Drums", "South"),
    ],
  ),
  (
    [:arrive("Drums", "East", false), :hold("Drums", "East")],
    [:release("Drums"), :hold("Drums", "East"), :leave("Drums", "East", true), :set_finished(true)],
  ),
  (
    [:arrive("Drums", "East", false)],
    [
      :leave("Drums", "East", false), :arrive("Drums", "West", false), :move_stop("West", "South"),
      :remove_stop("South"),
    ],
  ),
  (
    [:arrive("Drums", "East", false), :arrive("Lions", "Gate", false)],
    [
      :hold_everyone, :leave("Drums", "East", false), :mark_rites("Lions", true),
      :set_finished(true),
    ],
  ),
  (
    [:arrive("Drums", "East", false), :arrive("Lions", "Gate", false), :hold_everyone],
    [:release_everyone, :hold_everyone, :release("Drums"), :leave("Lions", "Gate", true)],
  ),
]

// The store makes one change at a time, so these are all the ways in which four calls can land.
test "steps that clash do as the model says, in each of their 24 orders" with scenarios {
  ((so_far, steps), order) = (each(clashes), each(orders(4)))
  play(() => {
    var plain = Plain {}, screen = Screen(under_way())
    for step in so_far {
      expect screen.send(step) and plain.take_step(step, screen.plain)
      screen = screen.refreshed(plain)
    }

    var accepted = List.filled(4, false)
    for i in order {
      wait(1s)
      accepted[i] = screen.send(steps[i])
    }

    after = replayed(plain, steps, order, accepted)
    expect after is some(model) and actual(screen.refreshed(model).shown) == expected(model)
  })
}

test "steps that overlap act as if they had come in some order" (seed: sim.Seed) with scenarios {
  play(() => {
    var rng = random.new(seed), screen = Screen(under_way())
    for _ in 0..15 {
      wait(1s)
      steps = List.filled_by(4, _ => random_step(edit rng, screen.plain))
      accepted = send_together(screen, steps, steps.map(_ => 1ms * rng.below(3)))
      outcome = actual(screen.refreshed(screen.plain).shown)
      explanations = orders(4)
        .filter_map(order => replayed(screen.plain, steps, order, accepted))
        .filter(plain => expected(plain) == outcome)
      expect not explanations.is_empty()
      screen = screen.refreshed(explanations[0])
    }
  })
}
