// Where a troupe is on its route. Stops are counted from 0.
pub type Position = gathering | at(stop: StopIndex) | left(stop: StopIndex)

pub const max_stops = 100

pub type StopIndex = Int where 0 <= it < max_stops

// Numbers the positions in the order that a troupe goes through them. Stops get the odd numbers,
// and the roads between them the even ones.
pub fn Position.step(self) -> Int {
  match self {
    :gathering => 0
    :at(stop) => 2 * stop + 1
    :left(stop) => 2 * stop + 2
  }
}

// How many stops the troupe has arrived at.
pub fn Position.stops_reached(self) -> Int {
  match self {
    :gathering => 0
    :at(stop) | :left(stop) => stop + 1
  }
}

// The stop that the troupe is at, or else the one that it's heading for.
pub fn Position.nearest_stop(self) -> Int {
  match self {
    :gathering => 0
    :at(stop) => stop
    :left(stop) => stop + 1
  }
}

// The rules, the mutations and the page all compare positions by `step`, so a slip in it would get
// past every other claim.
pub proof fn steps_follow_the_route(stop: StopIndex, later: StopIndex) {
  (at, left) = (Position.at(stop), Position.left(stop))
  claim Position.gathering.step() < at.step() < left.step()
  claim if stop < later { left.step() < Position.at(later).step() }
}
