// Where a voter tries to hop next, and whether they trip instead. It's the same for both camps.
import math { tau }
import shading { Vec2, direction, random, smoothstep, vec2 }
import ../geometry { middle_of, nearest_spot }
import ../rules/camp { Camp }
import ../rules/floor { Floor, Lean, Neighbors }
import ../rules/spot { Spot }
import ../rules/voter { Move, Voter }
import ../town/signposts
import ../town/town { Town }
import ./geese

const tries = 5

// The laps on the signposts where a voter's own candidate is, and where the other one is.
data Fronts { own: F32, rival: F32 }

// What the whole town can see in a tick: the laps where each candidate is, and the geese that
// are on the ground.
pub data Outlook { rhubarb: F32, custard: F32, birds: List<Spot> }

pub fn choose(
  person: Voter,
  neighbors: Neighbors,
  floor: Floor,
  place: Town,
  outlook: Outlook,
) -> Move {
  if outlook.birds.any(bird => bird.is_within(geese.wingspan, person.at)) { return :trip(2500) }
  hop_or_trip(person, neighbors, floor, place, outlook.fronts(person.camp))
}

fn Outlook.fronts(self, side: Camp) -> Fronts {
  match side {
    :rhubarb => Fronts { own: @rhubarb, rival: @custard }
    :custard => Fronts { own: @custard, rival: @rhubarb }
  }
}

// If a voter changed sides and the candidates changed places, the voter would make the same hop or
// take the same fall, whichever sides the other people on the floor were on.
pub proof fn both_camps_steer_and_trip_alike(
  person: Voter,
  neighbors: Neighbors,
  floor: Floor,
  other_floor: Floor,
  place: Town,
  outlook: Outlook,
) {
  spec swapped = Outlook { ..outlook, rhubarb: outlook.custard, custard: outlook.rhubarb }

  require floor.holders == other_floor.holders

  claim choose(person, neighbors, floor, place, outlook)
    == choose(person.turncoat(), neighbors, other_floor, place, swapped)
}

fn hop_or_trip(
  person: Voter,
  neighbors: Neighbors,
  floor: Floor,
  place: Town,
  fronts: Fronts,
) -> Move {
  luck = (person.at.index() * 7919 + person.until) * 8
  if random(luck) < risk(person, neighbors, place) {
    return :trip((1800 + random(luck + 1) * 2200).to_int_clamped(1000, voter.longest_fall))
  }

  // Each try is shorter and wilder than the last, until there's somewhere to land.
  (here, way) = (middle_of(person.at), wish(person, neighbors, place, fronts))
  for attempt in 0..tries {
    length = F32(person.ability.stride) * F32(tries - attempt) / tries
    target =
      here + way * length + direction(random(luck + 2 + attempt) * tau) * (0.7 + 0.2 * F32(attempt))
    (to, over) = (nearest_spot(target), nearest_spot(here.mix(target, 0.5)))
    if floor.is_free(to) and place.ground.is_street(to) and place.ground.is_street(over) {
      return :hop(to)
    }
  }

  :hop(person.at)
}

// People trip on bridges and at corners, over each other, and when the beat is too fast for them.
fn risk(person: Voter, neighbors: Neighbors, place: Town) -> F32 {
  hazard = place.ground.at(person.at).hazard
  frantic = smoothstep(540, 420, F32(person.rhythm.period))

  // Hopping on the spot trips over nobody, or a heap that's hemmed in would never clear.
  in_the_way = if person.from == person.at { 0 } else { min(neighbors.underfoot, 4) }
  chance = hazard * 0.012 + F32(in_the_way) * (0.012 + hazard * 0.1) + frantic * 0.1
  chance * F32(person.ability.clumsiness) / 100
}

// A voter follows the signposts, edges out of a crush, and likes to be among their own side.
fn wish(person: Voter, neighbors: Neighbors, place: Town, fronts: Fronts) -> Vec2 {
  post = place.signposts.at(person.at)
  crush = as_vector(neighbors.everyone)
  jostle = as_vector(neighbors.allies) * 0.002 - crush * 0.009
  room = smoothstep(48, 32, F32(neighbors.count) + crush.dot(post.heading) * 0.55)
  way = post.heading * (post.haste * room * keenness(post.laps, fronts)) + jostle

  // By a curb, they slide along it and edge away, or a crush would pin them there.
  away = place.ground.away_from_curb(person.at)
  sliding = way + away * (max(-way.dot(away), 0) + 0.15)
  sliding / max(sliding.length(), 1)
}

fn as_vector(lean: Lean) -> Vec2 { vec2(F32(lean.x), F32(lean.y)) }

// It would be rude to overtake your own candidate, so those who are just ahead wait. Anyone who is
// much farther ahead is really at the tail of the procession, nearly a lap behind.
fn keenness(laps: F32, fronts: Fronts) -> F32 {
  lead = signposts.lead(laps, fronts.own)
  if lead > 0.05 {
    1
  } else {
    smoothstep(0.014, 0.002, lead) * (1 - gloating(laps, fronts))
  }
}

// The leaders dawdle once they're past the other candidate. Otherwise a few dozen of them, who are
// easily kept in step, would run off with theirs and leave the whole town behind.
fn gloating(laps: F32, fronts: Fronts) -> F32 {
  margin = min(signposts.lead(laps, fronts.rival), signposts.lead(fronts.own, fronts.rival))
  smoothstep(0, 0.06, margin) * 0.72
}
