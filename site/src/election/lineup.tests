// It's proved that a line-up only panics if the streets are too small, and these show that they
// aren't. Surveying a town is slow, but its plan alone puts a lower limit on its room.
import math { pi }
import ../town/monuments { Monument }
import ../town/plan { Plan }

// The squares are apart and on the map, so they have at least this many spots between them. The
// margin allows half a spot for the curb, and the rest for spots that a circle's edge cuts through.
fn room_in_squares(streets: Plan, obstacles: [Monument]) -> F32 {
  margin: F32 = 1.25
  var room = -F32(obstacles.size) * pi * (monuments.radius + margin).powi(2)
  for k, square in streets.squares {
    spare = square.center.min(plan.size - square.center)
    expect min(spare.x, spare.y) > square.radius
    expect streets.squares[..k].all(
      other => (other.center - square.center).length() > other.radius + square.radius
    )
    room += pi * (square.radius - margin).powi(2)
  }

  room
}

test "each of the 100,000 towns that the page may open has room for everyone in its squares" {
  set_time_limit(120s)
  for seed in 0..100_000 {
    var rng = random.new(u32(seed))
    streets = Plan.new(edit rng)
    expect room_in_squares(streets, monuments.erect(streets, edit rng)) > 40_000
  }
}

test "a town has the plan of its seed, and all the room that the plan promises" (seed: u32) {
  set_time_limit(120s)
  place = Town(seed)
  var rng = random.new(seed), room = 0
  expect place.plan == Plan.new(edit rng)
  for index in 0..spot.count {
    at = Spot.from_index(index)
    if place.ground.is_street(at) and place.plan.distance_to_squares(middle_of(at)) < 0 {
      room += 1
    }
  }

  expect F32(room) >= room_in_squares(place.plan, place.monuments) > 40_000
}
