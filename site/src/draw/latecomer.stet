// The voter who overslept, the drum, and the ring of those who can hear it.
import gpu
import graphics { RenderPass }
import shading {
  Quad, Rgb, Vec2, abs, direction, fract, mix, saturate, sin, sqrt, srgb, step, vec2,
}
import ../cast/drummer { Drummer }
import ../geometry { box, disc, oval, stroke }
import ./lens { Lens }
import ./paint { Paint }
import ./palette { cream, ink }

const flannel = srgb(0x3f6fe0)

// `boom` is 1 as the sticks hit the drum, and fades to 0 as they rise again.
pub fn drumming(edit paint: Paint, point: Vec2, boom: F32) {
  mirrored = vec2(abs(point.x), point.y)
  person(edit paint, point, 0.24)
  town_drum(edit paint, point + vec2(0, 1))
  hand = vec2(3, -5.6)
  tip = hand + direction(mix(-1.2, -3.3, boom)) * 2.6
  paint.outlined(min(stroke(mirrored, hand, tip, 0.16), disc(mirrored, tip, 0.6)), cream)
  paint.outlined(disc(mirrored, hand, 0.55), palette.skin(0.4))
}

pub fn napping(edit paint: Paint, point: Vec2, time: F32) {
  town_drum(edit paint, point + vec2(4.5, 0))
  person(edit paint, (point - vec2(6, -1.2)).rotate(direction(1.1 + sin(time * 2) * 0.03)), 0.05)

  // This is a Z, which floats up.
  snore = point - vec2(1, -8) - vec2(2, -4) * fract(time * 0.5)
  bars = stroke(vec2(snore.x, abs(snore.y)), vec2(-0.9, 0.9), vec2(0.9, 0.9), 0.1)
  paint.outlined(min(bars, stroke(snore, vec2(0.9, -0.9), vec2(-0.9, 0.9), 0.1)), flannel)
}

fn person(edit paint: Paint, point: Vec2, eye_height: F32) {
  (mirrored, head) = (vec2(abs(point.x), point.y), point + vec2(0, 7.8))
  paint.outlined(oval(mirrored, vec2(1.2, -0.3), vec2(1, 0.5)), cream)
  paint.outlined(box(point, vec2(0, -3.6), vec2(2, 2.9), 1), stripes(point.x))
  paint.outlined(head.length() - 1.8, palette.skin(0.4))
  paint.fill(box(mirrored, vec2(0.7, -7.8), vec2(0.26, eye_height), eye_height), ink)
  paint.fill(oval(head, vec2(0, 0.95), vec2(0.3, 0.36)), ink)
  cap = max(disc(head, vec2(0, -0.8), 2), head.y + 0.8)
  paint.outlined(min(cap, stroke(head, vec2(-0.5, -2.4), vec2(-2.8, -2.6), 0.6)), stripes(head.y))
  paint.outlined(disc(head, vec2(-3.4, -2), 0.75), palette.drum)
}

fn stripes(across: F32) -> Rgb { flannel.mix(cream, saturate(sin(across * 6) * 2)) }

fn town_drum(edit paint: Paint, point: Vec2) {
  shell = min(box(point, vec2(0, -2.4), vec2(3.2, 1.3)), oval(point, vec2(0, -1.1), vec2(3.2, 1.1)))
  paint.outlined(shell, palette.drum)
  zigzag = abs(fract(point.x * 0.5) - 0.5) * 4 - 2.6 - point.x * point.x * 0.06
  paint.fill(max(shell, abs(point.y - zigzag) * 0.45 - 0.08), flannel)
  paint.outlined(oval(point, vec2(0, -3.7), vec2(3.2, 1)), cream)
}

// A dashed circle marks the drum's reach, and each tap sends a ripple as far as it's heard.
pub fn draw_earshot(edit pass: RenderPass, you: Drummer, eye: Lens) {
  if you.mood == :napping { return }
  (earshot, ripple) = (F32(you.volume.reach), F32(you.last_volume.reach))
  age = saturate(you.since_beat / 0.45)
  pass.draw_quads(
    gpu.Buffer.of([you.at]),
    :premultiplied,
    at => Quad.square(at, max(earshot, ripple) + 2),
    (pixel, at) => {
      offset = pixel.position_2d() - at
      var paint = Paint { blur: eye.pixel, line: 0.2 }
      dashes = sin(offset.y.atan2(offset.x + 0.001) * (earshot + 2) + eye.time * 2)
      paint.outlined(max(abs(offset.length() - earshot) - 0.3, dashes), palette.drum)
      paint.fill(abs(offset.length() - sqrt(age) * ripple) - 1.2, palette.drum, 1 - age * age)
      paint.color
    },
  )
}
