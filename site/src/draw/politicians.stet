// The two candidates. Each is painted facing right, about the middle of the sack's bottom.
import shading { Rgb, Vec2, abs, direction, sin, srgb, vec2 }
import ../geometry { box, disc, oval, stroke }
import ./paint { Paint }
import ./palette { cream, ink }

const leaf = srgb(0x4fc46a)

// Rhubarb's candidate is long and stringy, with spectacles and a leafy hairdo.
pub fn rhubarb(edit paint: Paint, point: Vec2, fuss: F32, time: F32) {
  head = point - vec2(0, -8.4)
  for k in -1..=1 {
    turned = head.rotate(direction(F32(k) * (0.55 + fuss * 0.3)))
    paint.outlined(oval(turned, vec2(0, -3), vec2(1.1, 1.9)), leaf * (0.7 + 0.3 * F32(k * k)))
  }

  sack(edit paint, point, vec2(2.3, 3.3), palette.rhubarb, fuss, time)
  face(edit paint, head, palette.skin(0.1), fuss)
  paint.fill(abs(disc(vec2(abs(head.x - 0.3), head.y), vec2(0.8, -0.3), 0.72)) - 0.1, ink)
}

// Custard's is round, with a top hat that's slow to follow and a large mustache.
pub fn custard(edit paint: Paint, point: Vec2, fuss: F32, time: F32) {
  head = point - vec2(0, -7.4)
  sack(edit paint, point, vec2(3.1, 2.9), palette.custard, fuss, time)
  face(edit paint, head, palette.skin(0.7), fuss)
  paint.outlined(
    stroke(vec2(abs(head.x - 0.3), head.y), vec2(0.2, 0.5), vec2(1.9, 0.8 - fuss), 0.22),
    cream,
  )
  hat = head + vec2(0, 1.6 + fuss * 1.2)
  paint.outlined(
    min(box(hat, vec2(0, -1.5), vec2(1.5, 1.5)), box(hat, Vec2.zero(), vec2(2.6, 0.25))),
    palette.shade_of(:custard) * 0.7,
  )
  paint.fill(box(hat, vec2(0, -0.7), vec2(1.5, 0.35)), cream)
}

// `half` is half of the sack's width and height.
fn sack(edit paint: Paint, point: Vec2, half: Vec2, color: Rgb, fuss: F32, time: F32) {
  (mirrored, neck) = (vec2(abs(point.x), point.y), half.y * -2)
  hand = vec2(1.5, neck + 0.6) + direction(0.5 - fuss * (1.2 + sin(time * 30) * 0.4)) * 3
  paint.outlined(stroke(mirrored, vec2(1, neck + 0.6), hand, 0.4), palette.stone)
  paint.outlined(disc(mirrored, hand, 0.6), cream)
  bag = box(point, vec2(0, -half.y), half + vec2(0.3 + point.y * 0.12, 0), 1.3)
  paint.outlined(
    min(bag, disc(mirrored, vec2(half.x + 0.1, -0.2), 0.55)),
    color * (0.95 - point.x * 0.06),
  )
  paint.fill(max(bag, abs(point.y - neck - 1.2 + sin(point.x * 5) * 0.08) - 0.14), ink)
  rosette = point - vec2(0.5, -2.6)
  paint.fill(rosette.length() - 1.2 - sin(rosette.y.atan2(rosette.x) * 10) * 0.1, cream)
  paint.fill(rosette.length() - 0.6, color * 0.6)
}

fn face(edit paint: Paint, point: Vec2, skin: Rgb, fuss: F32) {
  paint.outlined(point.length() - 2, skin)
  eyes = vec2(abs(point.x - 0.3), point.y)
  paint.fill(disc(eyes, vec2(0.8, -0.3), 0.5 + fuss * 0.15), cream)
  paint.fill(disc(eyes, vec2(0.7, -0.3), 0.25), ink)
  paint.fill(oval(point, vec2(0.3, 1.2), vec2(0.55, 0.12 + fuss * 0.5)), ink)
}
