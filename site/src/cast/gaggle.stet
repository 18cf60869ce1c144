// Each goose, and the goslings that follow in its footsteps.
import shading { Vec2, abs, sign, sin, smoothstep }
import ../election/election { Election }
import ../election/geese
import ../rules/flights { Family }
import ./figure { Figure }
import ./goose_shape

const family_size = 4

// A shooed family flies this many spots high, and takes this many seconds to climb or to come down.
const ceiling = 8.0
const climb_seconds = 0.5

pub fn figures(vote: Election, seconds: F32, boost: F32) -> List<Figure> {
  streets = vote.town.plan
  List.filled_by(flights.families * family_size, k => {
    (family, place) = (k / family_size, k % family_size)
    then = seconds - F32(place) * 1.6
    foot = geese.whereabouts(streets, family, then)
    waddle = sin(seconds * 9 + F32(k))
    height = altitude(vote, family, seconds)
    Figure {
      kind: :goose,
      foot,
      lift: abs(waddle) * 0.3 + height * ceiling * boost,
      tilt: waddle * 0.1,
      facing: if geese.whereabouts(streets, family, then + 1).x < foot.x { -1 } else { 1 },
      fuss: smoothstep(0.7, 0.9, sin(then * 2)),
      wings: height * (0.6 + 0.4 * sin(seconds * 20 + F32(k))),
      scale: if place == 0 { 0.75 } else { 0.36 },
    }
  })
}

// The grown goose on the street that's drawn over this point of the town.
pub fn goose_at(vote: Election, seconds: F32, boost: F32, point: Vec2) -> Family? {
  birds = figures(vote, seconds, boost)
  vote.walking_geese()
    .first_where(family => goose_shape.covers(birds[family * family_size], boost, point))
}

// It runs from 0 on the ground to 1 at the ceiling.
fn altitude(vote: Election, family: Family, seconds: F32) -> F32 {
  shooed_at = vote.flights.shooed_at[family] else return 0
  flown = seconds - F32(shooed_at) / 1000
  smoothstep(0, climb_seconds, min(flown, F32(flights.flight_time) / 1000 - flown))
}
