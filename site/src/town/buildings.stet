// Houses and trees fill whatever room the streets leave.
import random { Rng }
import shading { Vec2, noise, smoothstep, vec2 }
import ../geometry { box }
import ./plan { Plan }

pub type Kind = house | tree

// `foot` is the middle of its bottom edge, and `looks` is a random number from 0 to 1.
pub data Building { kind: Kind, foot: Vec2, half_width: F32, height: F32, looks: F32 }

// The woods thin out over this distance beyond the map.
const outskirts = vec2(120, 90)
const row_depth = 9.0

pub fn town_hall_steps(streets: Plan) -> Vec2 {
  streets.squares[0].center - vec2(0, streets.squares[0].radius)
}

// They come in order from far to near.
pub fn build(streets: Plan, edit rng: Rng) -> List<Building> {
  var built = List<Building>(), corner = outskirts * -1
  while corner.y < plan.size.y + outskirts.y {
    next = design(streets, corner, edit rng)
    if next.fits(streets) {
      built.push(next)
      corner.x += 2 * next.half_width
    }

    corner.x += if next.kind == :house { 0.8 } else { 1 + 6 * next.looks }
    if corner.x > plan.size.x + outskirts.x { corner = vec2(-outskirts.x, corner.y + row_depth) }
  }

  built.sorted_by(building => building.foot.y)
}

// `corner` is at its bottom left. Houses huddle by the streets, and give way to trees.
fn design(streets: Plan, corner: Vec2, edit rng: Rng) -> Building {
  (size, looks) = rng.float32_pair()
  if distance_to_curb(streets, corner) < 14 + noise(corner / 30) * 30 and rng.chance(0.93) {
    foot = corner + vec2(4 + size * 2.5, looks * 2)
    Building { kind: :house, foot, half_width: 4 + size * 2.5, height: 14 - size * 3, looks }
  } else {
    foot = corner + vec2(3 + size * 2, looks * 8)
    Building { kind: :tree, foot, half_width: 3 + size * 2, height: 8 + size * 4, looks }
  }
}

fn Building.fits(self, streets: Plan) -> Bool {
  remoteness = smoothstep(10, outskirts.y, box(@foot, plan.size / 2, plan.size / 2))
  is_in_meadow = @kind == :tree and noise(@foot / 45) < 0.5 - @looks * 0.45 + remoteness * 0.8
  not is_in_meadow
    and is_spare(streets, @foot - vec2(@half_width, 0))
    and is_spare(streets, @foot + vec2(@half_width, 0))
    and is_spare(streets, @foot - vec2(0, @height - 5))
}

fn is_spare(streets: Plan, point: Vec2) -> Bool {
  streets.river.distance(point) > 2
    and box(point, town_hall_steps(streets) - vec2(0, 14), vec2(36, 24)) > 0
    and distance_to_curb(streets, point) > 2
}

fn distance_to_curb(streets: Plan, point: Vec2) -> F32 {
  min(streets.distance_to_squares(point), streets.distance_to_streets(point))
}
