// Each goose, and the goslings that follow in its footsteps.
import shading { abs, sign, sin, smoothstep }
import ../election/geese
import ../rules/flights
import ../town/plan { Plan }
import ./figure { Figure }

const family_size = 4

pub fn figures(streets: Plan, seconds: F32) -> List<Figure> {
  List.filled_by(flights.families * family_size, k => {
    (family, place) = (k / family_size, k % family_size)
    then = seconds - F32(place) * 1.6
    foot = geese.whereabouts(streets, family, then)
    waddle = sin(seconds * 9 + F32(k))
    Figure {
      kind: :goose,
      foot,
      lift: abs(waddle) * 0.3,
      tilt: waddle * 0.1,
      facing: if geese.whereabouts(streets, family, then + 1).x < foot.x { -1 } else { 1 },
      fuss: smoothstep(0.7, 0.9, sin(then * 2)),
      scale: if place == 0 { 0.75 } else { 0.36 },
    }
  })
}
