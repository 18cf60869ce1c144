// A goose. Only what's in goose_shape gets an outline, so that a tap finds all that's drawn.
import shading { Vec2, vec2 }
import ../cast/goose_shape
import ../geometry { disc, oval, stroke }
import ./paint { Paint }
import ./palette { beak, cream, ink }

pub fn paint(edit canvas: Paint, point: Vec2, honk: F32, wings: F32) {
  if wings > 0 { canvas.outlined(goose_shape.far_wing(point, wings), cream) }
  canvas.outlined(goose_shape.legs(point), beak)
  canvas.outlined(goose_shape.beak(point, honk), beak)
  canvas.outlined(goose_shape.body(point, honk), cream)
  if wings > 0 {
    canvas.outlined(goose_shape.near_wing(point, wings), palette.stone)
  } else {
    canvas.fill(max(oval(point, vec2(-0.8, -4.4), vec2(2.3, 1.7)), -4.4 - point.y), palette.stone)
  }

  head = goose_shape.head(honk)
  canvas.fill(disc(point, head + vec2(0.3, -0.2), 0.25), ink)
  canvas.fill(stroke(point, head + vec2(-0.3, -0.9), head + vec2(0.8, -0.45), 0.12), ink)
}
