// It's proved that a line-up only panics if the streets are too small, and these show that they
// aren't. Surveying a town is slow, but its plan alone puts a lower limit on its room.
import math { pi }
import ../rules/voter { Voter }
import ../town/monuments { Monument }
import ../town/plan { Plan }
import ./election { Election }

// The squares are apart and on the map, so they have at least this many spots between them. The
// margin allows half a spot for the curb, and the rest for spots that a circle's edge cuts through.
fn room_in_squares(streets: Plan, obstacles: [Monument]) -> F32 {
  margin: F32 = 1.25
  var room = -F32(obstacles.size) * pi * (monuments.radius + margin).powi(2)
  for k, square in streets.squares {
    spare = square.center.min(plan.size - square.center)
    expect min(spare.x, spare.y) > square.radius
    expect streets.squares[..k].all(
      other => (other.center - square.center).length() > other.radius + square.radius
    )
    room += pi * (square.radius - margin).powi(2)
  }

  room
}

test "each of the 100,000 towns that the page may open has room for everyone in its squares" {
  set_time_limit(120s)
  for seed in 0..100_000 {
    var rng = random.new(u32(seed))
    streets = Plan.new(edit rng)
    expect room_in_squares(streets, monuments.erect(streets, edit rng)) > 40_000
  }
}

test "a town has the plan of its seed, and all the room that the plan promises" (seed: u32) {
  set_time_limit(120s)
  place = Town(seed)
  var rng = random.new(seed), room = 0
  expect place.plan == Plan.new(edit rng)
  for index in 0..spot.count {
    at = Spot.from_index(index)
    if place.ground.is_street(at) and place.plan.distance_to_squares(middle_of(at)) < 0 {
      room += 1
    }
  }

  expect F32(room) >= room_in_squares(place.plan, place.monuments) > 40_000
}

// When the voter on each spot first lands.
fn first_landings(voters: [Voter]) -> List<Int?> {
  var moments: List<Int?> = List.filled(spot.count, none)
  for person in voters { moments[person.at.index()] = person.until }
  moments
}

test "nowhere do over 35% of the first landings come within 120 milliseconds" {
  set_time_limit(4m)
  moments = first_landings(Election(7).crowd.voters)
  var places = 0
  for index in 0..spot.count {
    center = Spot.from_index(index)
    var near = List<Int>()
    for k in 0..25 * 25 {
      at = Spot.on_map(center.x + k % 25 - 12, center.y + k / 25 - 12) else continue
      if at.is_within(12, center) and moments[at.index()] is some(moment) { near.push(moment) }
    }

    if near.size < 200 { continue }
    places += 1
    near.sort()
    most = near.size * 35 / 100
    for k in most..near.size { expect near[k] - near[k - most] > 120 }
  }

  expect places > 50_000
}
