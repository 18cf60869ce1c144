import shading { Vec2, abs, direction, vec2 }
import ../cast/figure { Figure }
import ../geometry { disc, oval, stroke }
import ./paint { Paint }
import ./palette { beak, cream, ink }

// Whether a goose is drawn over this point of the town. Its border counts, and its shadow doesn't.
pub fn covers(bird: Figure, boost: F32, in_town: Vec2) -> Bool {
  sized = Figure { ..bird, scale: bird.scale * boost }
  var canvas = Paint { blur: 1, line: 0 }
  paint(edit canvas, sized.on_body((in_town - sized.foot) / sized.scale), bird.fuss, bird.wings)
  canvas.silhouette <= figure.border
}

// A goose that faces right, and opens its beak as `honk` goes from 0 to 1.
pub fn paint(edit canvas: Paint, point: Vec2, honk: F32, wings: F32) {
  if wings > 0 {
    canvas.outlined(wing(point - vec2(0.9, 0), wings * 1.3), cream)
  }

  legs = vec2(abs(point.x + 0.5), point.y)
  canvas.outlined(
    min(
      stroke(legs, vec2(1, -2), vec2(1, -0.3), 0.25),
      oval(legs, vec2(1.3, -0.2), vec2(0.9, 0.35)),
    ),
    beak,
  )

  head = vec2(2.4 + honk, -9.6 + honk * 0.6)
  jaws = vec2(point.x - head.x, abs(point.y - head.y - 0.2))
  canvas.outlined(stroke(jaws, vec2(0.8, 0), vec2(2.8, honk * 0.9), 0.42), beak)
  body = min(
    oval(point, vec2(-0.4, -3.8), vec2(3.7, 2.3)),
    stroke(point, vec2(-3, -4), vec2(-4.8, -5.6), 0.6),
  )
  canvas.outlined(
    min(body, min(stroke(point, vec2(2, -4.5), head, 0.85), disc(point, head, 1.3))),
    cream,
  )
  if wings > 0 {
    canvas.outlined(wing(point, wings), palette.stone)
  } else {
    canvas.fill(max(oval(point, vec2(-0.8, -4.4), vec2(2.3, 1.7)), -4.4 - point.y), palette.stone)
  }

  canvas.fill(disc(point, head + vec2(0.3, -0.2), 0.25), ink)
  canvas.fill(stroke(point, head + vec2(-0.3, -0.9), head + vec2(0.8, -0.45), 0.12), ink)
}

// It lies along the back, and swings up about the shoulder.
fn wing(point: Vec2, raised: F32) -> F32 {
  from_shoulder = (point - vec2(0.2, -4.2)).rotate(direction(raised * -1.1))
  oval(from_shoulder, vec2(-3.2, 0), vec2(3.8, 1.4))
}
