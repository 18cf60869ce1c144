// What's underfoot at each spot. The voters and the shaders read the same survey, so the street
// that's drawn is the street that's hopped on.
import shading { Vec2, smoothstep, vec2 }
import ../geometry { disc, middle_of, nearest_spot }
import ../rules/spot { Spot }
import ./monuments { Monument }
import ./plan { Plan }

// `clearance` is the distance to the nearest curb, and is negative off the street. `hazard` runs
// from 0 on easy going to 1 where people trip most. `square` is the distance to the nearest square.
pub data Patch { clearance: F32, hazard: F32, square: F32 }
pub Patch is vector

pub type Ground { pub readonly patches: List<Patch> } where patches.size == spot.count

pub fn Ground.new(streets: Plan, obstacles: [Monument]) -> Ground {
  Ground {
    patches: List.filled_by(
      spot.count,
      k => survey(streets, obstacles, middle_of(Spot.from_index(k))),
    ),
  }
}

fn survey(streets: Plan, obstacles: [Monument], point: Vec2) -> Patch {
  (square, street) = (streets.distance_to_squares(point), streets.distance_to_streets(point))
  var clearance = -min(square, street)
  for obstacle in obstacles {
    clearance = min(clearance, disc(point, obstacle.at, monuments.radius))
  }

  // There's a corner wherever a street's curb meets a square's.
  corner = smoothstep(11, 4, vec2(square, street).length())
  bridge = smoothstep(4, -4, streets.river.distance(point))
  Patch { clearance, hazard: max(corner, bridge * 0.6), square }
}

pub fn Ground.at(self, place: Spot) -> Patch { @patches[place.index()] }

// This is zero unless the curb is close.
pub fn Ground.away_from_curb(self, place: Spot) -> Vec2 {
  var slope = Vec2.zero()
  if @at(place).clearance > 2 { return slope }
  for way in [vec2(1, 0), vec2(-1, 0), vec2(0, 1), vec2(0, -1)] {
    slope += way * @at(nearest_spot(middle_of(place) + way)).clearance
  }

  slope.normalize_or_zero()
}

pub fn Ground.is_street(self, place: Spot) -> Bool { @at(place).clearance > 0.5 }
