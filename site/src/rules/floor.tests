import ./voter { Ability }

const able = Ability { natural: 700, stride: 4, clumsiness: 100 }
const here = Spot { x: 1, y: 50 }

fn early(side: Camp, x: spot.Column, y: spot.Row) -> Voter { Voter(side, able, Spot { x, y }, 179) }

fn beside(other: Voter) -> Neighbors {
  var floor = Floor()
  floor.put(0, other)
  floor.around(here, :rhubarb, 300)
}

// How long a Rhubarb voter's hop takes, after they land at time 300.
fn hop_time(other: Voter) -> Int {
  var person = Voter(:rhubarb, able, here, 299)
  person.carry_on(:hop(here), beside(other).murmur, none)
  person.until - person.since
}

test "a voter follows either side, but their own a little more" {
  expect hop_time(early(:rhubarb, 2, 50)) == 607
  expect hop_time(early(:custard, 2, 50)) == 617
}

test "a neighborhood is round, and doesn't wrap at the edge of the map" {
  expect beside(early(:rhubarb, 1, 46)).allies == Lean { x: 0, y: -4 }
  expect beside(early(:custard, 5, 50)).everyone == Lean { x: 4, y: 0 }
  expect beside(early(:rhubarb, 4, 53)) == Neighbors {}
  expect beside(early(:rhubarb, spot.columns - 1, 49)) == Neighbors {}
}

test "the fallen are in the way, but pass on no rhythm" {
  var other = early(:rhubarb, 2, 50)
  for _ in 0..2 { other.carry_on(:trip(3000), Murmur.silence(), none) }
  expect beside(other).underfoot == 1 and hop_time(other) == 700
}

type Across = Int where 0 <= it <= 8
type Down = Int where 43 <= it <= 57

test "nobody beyond the neighborhood makes any difference" (
  others: List<(Camp, Across, Down, u8)>,
) {
  var everyone = Floor(), neighbors = Floor()
  for id, (side, x, y, delay) in others {
    person = Voter(side, able, Spot { x, y }, delay)
    everyone.put(id, person)
    if (x - 1) * (x - 1) + (y - 50) * (y - 50) <= 16 { neighbors.put(id, person) }
  }

  expect everyone.around(here, :custard, 300) == neighbors.around(here, :custard, 300)
}
