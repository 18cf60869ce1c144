// The town hall, whose clock has been wrong since it was built.
import gpu
import graphics { RenderPass }
import shading { Rgba, Vec2, abs, direction, modulo, sin, srgb, vec2 }
import ../geometry { box, disc, stroke }
import ./lens { Card, Lens }
import ./paint { Paint }
import ./palette { cream, ink, stone }

const copper = srgb(0x4fc4b0)
const carpet = srgb(0x7a4fd0)

pub fn draw(edit pass: RenderPass, steps: Vec2, eye: Lens) {
  card = Card { foot: steps, top_left: vec2(-33, -54), bottom_right: vec2(33, 2) }
  eye.stand(edit pass, gpu.Buffer.of([card]), it => it, (_, point) => color_at(point, eye))
}

fn color_at(point: Vec2, eye: Lens) -> Rgba? {
  var paint = Paint { blur: eye.pixel, line: 0.3 }
  tower(edit paint, point, eye.time)
  paint.outlined(max(abs(point.y + 21) - 3, abs(point.x) - 41 - point.y * 0.55), copper * 0.6)
  wall = box(point, vec2(0, -10), vec2(30, 8))
  paint.outlined(wall, stone)
  bay = vec2(modulo(point.x, 6) - 3, point.y)
  paint.fill(max(wall, box(bay, vec2(0, -10), vec2(1.1, 3.5), 1.1)), ink, 0.8)
  paint.fill(max(wall, 2.2 - abs(bay.x)), cream)
  paint.outlined(max(abs(point.x) * 0.5 - 25.5 - point.y, point.y + 18), cream)
  paint.outlined(box(point, vec2(0, -8), vec2(5, 7), 3), carpet * 0.3)
  for stair in 0..3 {
    paint.outlined(
      box(point, vec2(0, F32(stair) * 1.4 - 2.4), vec2(17 + F32(stair) * 2, 0.6)),
      cream * 0.8,
    )
  }

  paint.fill(box(point, vec2(0, -1), vec2(5, 2.3)), carpet)
  paint.finish()
}

// The flag is half of each color, as the vote was.
fn tower(edit paint: Paint, point: Vec2, time: F32) {
  flag = point - vec2(3.6, -50 + sin(point.x - time * 5) * point.x * 0.08)
  paint.outlined(
    box(flag, Vec2.zero(), vec2(3.5, 2)),
    if flag.y < 0 { palette.rhubarb } else { palette.custard },
  )
  paint.outlined(stroke(point, vec2(0, -40), vec2(0, -52.5), 0.15), cream)
  paint.outlined(disc(point, vec2(0, -38), 6), copper * (0.9 - point.x * 0.05))
  paint.outlined(box(point, vec2(0, -30), vec2(6.5, 8)), stone)
  dial = point + vec2(0, 32)
  paint.outlined(dial.length() - 4.2, cream)
  paint.fill(stroke(dial, Vec2.zero(), direction(-time) * 3.4, 0.25), ink)
  paint.fill(stroke(dial, Vec2.zero(), direction(time / 12) * 2.2, 0.35), ink)
}
