// The shape of a goose, which is both painted and tapped. It faces right, and opens its beak as
// `honk` goes from 0 to 1.
import shading { Vec2, abs, direction, vec2 }
import ../geometry { disc, oval, stroke }
import ./figure { Figure }

// Whether a goose is drawn over this point of the town. Its border counts, and its shadow doesn't.
pub fn covers(bird: Figure, boost: F32, in_town: Vec2) -> Bool {
  sized = Figure { ..bird, scale: bird.scale * boost }
  point = sized.on_body((in_town - sized.foot) / sized.scale)
  var parts: List<F32> = [legs(point), beak(point, bird.fuss), body(point, bird.fuss)]
  if bird.wings > 0 {
    parts += [far_wing(point, bird.wings), near_wing(point, bird.wings)]
  }

  parts.any(distance => distance <= figure.border)
}

pub fn head(honk: F32) -> Vec2 { vec2(2.4 + honk, -9.6 + honk * 0.6) }

pub fn legs(point: Vec2) -> F32 {
  mirrored = vec2(abs(point.x + 0.5), point.y)
  min(
    stroke(mirrored, vec2(1, -2), vec2(1, -0.3), 0.25),
    oval(mirrored, vec2(1.3, -0.2), vec2(0.9, 0.35)),
  )
}

pub fn beak(point: Vec2, honk: F32) -> F32 {
  at = head(honk)
  jaws = vec2(point.x - at.x, abs(point.y - at.y - 0.2))
  stroke(jaws, vec2(0.8, 0), vec2(2.8, honk * 0.9), 0.42)
}

// This takes in the tail, the neck and the head.
pub fn body(point: Vec2, honk: F32) -> F32 {
  at = head(honk)
  trunk = min(
    oval(point, vec2(-0.4, -3.8), vec2(3.7, 2.3)),
    stroke(point, vec2(-3, -4), vec2(-4.8, -5.6), 0.6),
  )
  min(trunk, min(stroke(point, vec2(2, -4.5), at, 0.85), disc(point, at, 1.3)))
}

// It lies along the back, and swings up about the shoulder.
pub fn near_wing(point: Vec2, raised: F32) -> F32 {
  from_shoulder = (point - vec2(0.2, -4.2)).rotate(direction(raised * -1.1))
  oval(from_shoulder, vec2(-3.2, 0), vec2(3.8, 1.4))
}

pub fn far_wing(point: Vec2, raised: F32) -> F32 { near_wing(point - vec2(0.9, 0), raised * 1.3) }
