// The street plan: a ring of squares, joined by a high street and back lanes, and cut by a river.
import random { Rng }
import shading { Vec2, abs, fract, mix, sin, smoothstep, vec2 }
import ../geometry { Circle, disc, stroke }
import ../rules/spot

pub const size = vec2(spot.columns, spot.rows)

// The race begins this far round the ring, and ends back at the town hall.
pub const starting_line = 0.5

pub const high_street_radius = 23.0
const lane_radius = 10.0
const river_radius = 10.0

// A square, and the two bends of the back lane that leads from it to the next.
data Sketch { x: F32, y: F32, radius: F32, lane: (Vec2, Vec2)? = none }

// Every town is this sketch, shaken about and perhaps mirrored. It begins at the town hall.
const sketch = [
  Sketch { x: 190, y: 272, radius: 50, lane: (vec2(122, 320), vec2(46, 294)) },
  Sketch { x: 60, y: 200, radius: 46, lane: (vec2(134, 178), vec2(138, 126)) },
  Sketch { x: 76, y: 64, radius: 50, lane: (vec2(146, 18), vec2(216, 24)) },
  Sketch { x: 208, y: 90, radius: 32, lane: (vec2(250, 142), vec2(335, 135)) },
  Sketch { x: 372, y: 68, radius: 52, lane: (vec2(446, 20), vec2(520, 30)) },
  Sketch { x: 500, y: 112, radius: 46, lane: (vec2(430, 160), vec2(426, 202)) },
  Sketch { x: 490, y: 270, radius: 54 },
  Sketch { x: 366, y: 238, radius: 36, lane: (vec2(342, 308), vec2(252, 320)) },
]

pub data Street { from: Vec2, to: Vec2, radius: F32 }

pub data River { wiggle: F32 }

pub fn River.x_at(self, y: F32) -> F32 { size.x / 2 + 11 * sin(y / 34 + @wiggle) }

pub fn River.distance(self, point: Vec2) -> F32 { abs(point.x - @x_at(point.y)) - river_radius }

pub type Plan {
  pub readonly squares: List<Circle>,
  pub readonly high_street: List<Street>,
  pub readonly river: River,
  lanes: List<Street>,
} where squares.size == sketch.size

pub fn Plan.new(edit rng: Rng) -> Plan {
  is_mirrored = rng.chance(0.5)
  squares = sketch.map(square => Circle {
    center: shake(vec2(square.x, square.y), is_mirrored, edit rng),
    radius: square.radius,
  })

  var high_street = List<Street>(), lanes = List<Street>()
  for k, square in squares {
    (from, to) = (square.center, squares[(k + 1) % squares.size].center)
    high_street.push(Street { from, to, radius: high_street_radius })
    (first, second) = sketch[k].lane else continue
    bends = [from, shake(first, is_mirrored, edit rng), shake(second, is_mirrored, edit rng), to]
    for j in 0..3 {
      lanes.push(Street { from: bends[j], to: bends[j + 1], radius: lane_radius })
    }
  }

  Plan { squares, high_street, lanes, river: River { wiggle: F32(rng.float() * 6.0) } }
}

fn shake(point: Vec2, is_mirrored: Bool, edit rng: Rng) -> Vec2 {
  (across, down) = rng.float32_pair()
  vec2(if is_mirrored { size.x - point.x } else { point.x }, point.y)
    + (vec2(across, down) - 0.5) * vec2(18, 12)
}

pub fn Plan.distance_to_squares(self, point: Vec2) -> F32 {
  var nearest = size.x
  for square in @squares {
    nearest = min(nearest, disc(point, square.center, square.radius))
  }

  nearest
}

// The council saved money on the bridges, so a street narrows as it nears the river.
pub fn Plan.distance_to_streets(self, point: Vec2) -> F32 {
  width = mix(0.78, 1, smoothstep(4, 20, @river.distance(point)))
  min(distance_to(@high_street, point, width), distance_to(@lanes, point, width))
}

fn distance_to(streets: [Street], point: Vec2, width: F32) -> F32 {
  var nearest = size.x
  for street in streets {
    nearest = min(nearest, stroke(point, street.from, street.to, street.radius * width))
  }

  nearest
}

// The racing line, `laps` from the start and `aside` spots to one side. It rounds off the corners.
pub fn Plan.route(self, laps: F32, aside: F32 = 0) -> Vec2 {
  (behind, ahead) = (@on_high_street(laps - 0.025), @on_high_street(laps + 0.025))
  middle = (behind + ahead + @on_high_street(laps)) / 3
  middle + (ahead - behind).normalize_or_zero().perpendicular() * aside
}

fn Plan.on_high_street(self, laps: F32) -> Vec2 {
  var left = fract(laps) * @high_street.sum(street => (street.to - street.from).length())
  for street in @high_street {
    length = (street.to - street.from).length()
    if left <= length { return street.from.mix(street.to, left / length) }
    left -= length
  }

  @squares[0].center
}

pub fn Plan.is_clockwise(self) -> Bool {
  (@squares[0].center - size / 2).cross(@squares[1].center - size / 2) > 0
}
