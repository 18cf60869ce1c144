// It's proved that a line-up only panics if the streets are too small, and these show that they
// aren't. Surveying a town is slow, but its plan alone puts a lower limit on its room.
import math { pi }
import ../rules/camp { Camp }
import ../rules/voter { Voter }
import ../town/monuments { Monument }
import ../town/plan { Plan }
import ./election { Election }

// The squares are apart and on the map, so they have at least this many spots between them. The
// margin allows half a spot for the curb, and the rest for spots that a circle's edge cuts through.
fn room_in_squares(streets: Plan, obstacles: [Monument]) -> F32 {
  margin: F32 = 1.25
  var room = -F32(obstacles.size) * pi * (monuments.radius + margin).powi(2)
  for k, square in streets.squares {
    spare = square.center.min(plan.size - square.center)
    expect min(spare.x, spare.y) > square.radius
    expect streets.squares[..k].all(
      other => (other.center - square.center).length() > other.radius + square.radius
    )
    room += pi * (square.radius - margin).powi(2)
  }

  room
}

test "each of the 100,000 towns that the page may open has room for everyone in its squares" {
  set_time_limit(120s)
  for seed in 0..100_000 {
    var rng = random.new(u32(seed))
    streets = Plan.new(edit rng)
    expect room_in_squares(streets, monuments.erect(streets, edit rng)) > 40_000
  }
}

test "a town has the plan of its seed, and all the room that the plan promises" (seed: u32) {
  set_time_limit(120s)
  place = Town(seed)
  var rng = random.new(seed), room = 0
  expect place.plan == Plan.new(edit rng)
  for index in 0..spot.count {
    at = Spot.from_index(index)
    if place.ground.is_street(at) and place.plan.distance_to_squares(middle_of(at)) < 0 {
      room += 1
    }
  }

  expect F32(room) >= room_in_squares(place.plan, place.monuments) > 40_000
}

// Everyone's camp, in order from the starting line back.
fn camps_in_order(election: Election) -> List<Camp> {
  posts = election.town.signposts
  line = posts.at(election.candidate(:rhubarb)).laps
  election.crowd.voters
    .sorted_by(person => (fract(line - posts.at(person.at).laps), person.at.index()))
    .map(person => person.camp)
}

// Rhubarb's share of these voters, less a half.
fn rhubarb_surplus(camps: [Camp]) -> F64 {
  F64(camps.count(side => side == :rhubarb)) / F64(camps.size) - 0.5
}

// How far the average is from zero, in standard errors. Luck alone next to never takes it past 4.
fn bias(samples: [F64]) -> F64 { samples.sum().abs() / samples.sum(it => it * it).sqrt() }

test "fairness: which camp is thicker at the front is the luck of the town" {
  set_time_limit(8m)
  (towns, votes) = each((200, 3000), (100, 20_000))
  lineups = List.filled_by(towns, seed => {
    election = Election(u32(seed), votes)
    (election.town.plan.is_clockwise(), camps_in_order(election))
  })

  // These are the first few rows, the first tenth and the first half.
  for depth in [300, votes / 5, votes] {
    surpluses = lineups.map(((_, camps)) => rhubarb_surplus(camps[..depth]))
    expect bias(surpluses) < 4
    expect 30 < surpluses.count(it => it > 0) * 100 / towns < 70
    for way in [true, false] {
      alike = lineups.filter(((is_clockwise, _)) => is_clockwise == way)
      expect bias(alike.map(((_, camps)) => rhubarb_surplus(camps[..depth]))) < 4
    }
  }
}

test "fairness: the camps are marbled, so each is thicker in places and neither is ever missing" {
  surpluses = camps_in_order(Election(each(1, 2, 7))).chunks(2000).map(it => rhubarb_surplus(it))
  expect surpluses.all(it => it.abs() < 0.47)
  expect surpluses.any(it => it > 0.1) and surpluses.any(it => it < -0.1)
}

// When the voter on each spot first lands.
fn first_landings(voters: [Voter]) -> List<Int?> {
  var moments: List<Int?> = List.filled(spot.count, none)
  for person in voters { moments[person.at.index()] = person.until }
  moments
}

test "nowhere do over 35% of the first landings come within 120 milliseconds" {
  set_time_limit(4m)
  moments = first_landings(Election(7).crowd.voters)
  var places = 0
  for index in 0..spot.count {
    center = Spot.from_index(index)
    var near = List<Int>()
    for k in 0..25 * 25 {
      at = Spot.on_map(center.x + k % 25 - 12, center.y + k / 25 - 12) else continue
      if at.is_within(12, center) and moments[at.index()] is some(moment) { near.push(moment) }
    }

    if near.size < 200 { continue }
    places += 1
    near.sort()
    most = near.size * 35 / 100
    for k in most..near.size { expect near[k] - near[k - most] > 120 }
  }

  expect places > 40_000
}

// The percentage of voters whose first landing is within 120 milliseconds of their fellow's.
fn agreement(voters: [Voter], fellow: fn(Size, Voter) -> Int?) -> Int {
  var tried = 0, agreed = 0
  for id, person in voters {
    moment = fellow(id, person) else continue
    tried += 1
    if (person.until - moment).abs() <= 120 { agreed += 1 }
  }

  agreed * 100 / tried
}

// Chance moves each percentage by about a third of a point.
test "in any town, a first landing owes nothing to place, camp or anyone else's" (seed: u32) {
  set_time_limit(120s)
  election = Election(seed)
  voters = election.crowd.voters
  moments = first_landings(voters)
  var rng = random.new(0)
  strangers = agreement(voters, (_, _) => voters[rng.below(voters.size)].until)
  for (across, down) in [(1, 0), (0, 1), (5, 5), (-20, 10)] {
    neighbors = agreement(
      voters,
      (_, it) => moments[(try Spot.on_map(it.at.x + across, it.at.y + down)).index()],
    )
    expect (neighbors - strangers).abs() <= 3
  }

  // The next voter is of the other camp, and may be their pair. The one after is of their own.
  for step in [1, 2] {
    expect (agreement(voters, (id, _) => voters.get(id + step)?.until) - strangers).abs() <= 3
  }

  gap = voters.sum(it => if it.camp == :rhubarb { it.until } else { -it.until }) / 20_000
  expect gap.abs() <= 12
}

// In a rabble, about a fifth have just landed. Neighbors soon agree, but only with each other.
test "the town opens as a jiggle, with no beat that all of it shares" {
  set_time_limit(120s)
  var election = Election(each(7, 2))
  while election.crowd.now < 8000 {
    for _ in 0..3 { election.step() }
    if election.crowd.now < 120 { continue }
    landed = election.crowd.voters.count(it => it.has_landed_after(election.crowd.now - 120))
    expect 12 <= landed * 100 / 40_000 <= 24
  }
}
