// The monuments. Each is painted about the middle of its island.
import gpu
import graphics { RenderPass, Texture }
import shading { Rgba, Vec2, abs, direction, fract, noise, sin, smoothstep, srgb, vec2 }
import ../geometry { box, disc, oval, stroke }
import ../town/monuments { Monument }
import ./flour
import ./lens { Card, Lens }
import ./paint { Paint }
import ./palette { cream, ink }

const china = srgb(0x3d6fd6)
const lime = srgb(0x62e07a)
const rind = srgb(0xf7e08c)
const fur = srgb(0x9c9fc2)
const icing = srgb(0xb9a0f5)

pub fn draw(edit pass: RenderPass, all: gpu.Buffer<Monument>, puffs: Texture, eye: Lens) {
  eye.stand(
    edit pass,
    all,
    monument => card(monument, puffs, eye),
    (monument, point) => color_at(monument, point, eye),
  )
}

fn card(monument: Monument, puffs: Texture, eye: Lens) -> Card {
  lift = flour.tremor(puffs, monument.at, 13, eye) * 0.6
  Card { foot: monument.at + vec2(0, 5), lift, top_left: vec2(-17, -28), bottom_right: vec2(17, 4) }
}

fn color_at(monument: Monument, point: Vec2, eye: Lens) -> Rgba? {
  var paint = Paint { blur: eye.pixel, line: 0.35 }
  match monument.kind {
    :cheese => cheese(edit paint, point, eye.time)
    :teapot => teapot(edit paint, point, eye.time)
    :jelly => jelly(edit paint, point, eye.time)
    :duck => duck(edit paint, point, eye.time)
    :cat => cat(edit paint, point, eye.time)
    :cake => cake(edit paint, point, eye.time)
  }

  paint.finish()
}

// A mouse peeps over the top now and then.
fn cheese(edit paint: Paint, point: Vec2, time: F32) {
  mouse = point - vec2(3, -12.5 - smoothstep(-0.6, -0.2, sin(time)) * 4.5)
  paint.outlined(
    min(mouse.length() - 2, disc(vec2(abs(mouse.x), mouse.y), vec2(1.9, -1.8), 1.2)),
    fur,
  )
  paint.fill(disc(vec2(abs(mouse.x), mouse.y), vec2(0.7, -0.3), 0.3), ink)
  wedge = max(box(point, vec2(0, -9), vec2(10, 9), 0.8), (-point.y - 13 - point.x * 0.55) * 0.87)
  paint.outlined(wedge, rind)
  holes = min(
    min(disc(point, vec2(-5, -4), 2), disc(point, vec2(5, -10), 2.4)),
    min(disc(point, vec2(3, -3), 1.4), disc(point, vec2(-1, -8.5), 1.2)),
  )
  paint.fill(holes, rind * 0.45)
}

fn teapot(edit paint: Paint, point: Vec2, time: F32) {
  rise = fract(time * 0.5)
  paint.fill(
    disc(point, vec2(-13 + sin(rise * 6), -17 - rise * 7), 1 + rise * 1.8),
    cream,
    1 - rise,
  )
  paint.outlined(abs(disc(point, vec2(9.5, -9), 4)) - 0.9, china)
  paint.outlined(stroke(point, vec2(-7, -6), vec2(-13, -14), 1.3), cream)
  paint.outlined(disc(point, vec2(0, -17.6 - abs(sin(time * 5)) * 0.6), 1.4), china)
  belly = oval(point, vec2(0, -7.5), vec2(9.5, 8.5))
  paint.outlined(belly, cream * (0.85 - point.x * 0.02))
  paint.fill(max(belly, point.y + 13.2), china)
  paint.fill(max(belly, abs(point.y + 6.5 + sin(point.x * 1.2) * 0.8) - 1.3), china)
}

fn jelly(edit paint: Paint, point: Vec2, time: F32) {
  paint.outlined(oval(point, vec2(0, -1.5), vec2(11.5, 4)), cream)
  wobbly = point + vec2(sin(time * 7 + point.y * 0.25) * point.y * 0.08, 0)
  tiers = min(box(wobbly, vec2(0, -5), vec2(9, 4.5), 2.5), box(wobbly, vec2(0, -11), vec2(6, 6), 4))
  paint.outlined(tiers, lime * (0.75 + 0.25 * sin(wobbly.x * 1.8)))
  paint.fill(stroke(wobbly, vec2(-3.8, -11), vec2(-2.8, -14.5), 0.6), cream, 0.8)
  paint.outlined(disc(wobbly, vec2(0, -18.4), 1.7), palette.rhubarb)
}

fn duck(edit paint: Paint, level: Vec2, time: F32) {
  paint.outlined(oval(level, vec2(0, -3), vec2(10.5, 6)), palette.water)
  point = level.rotate(direction(sin(time * 1.5) * 0.07))
  paint.outlined(oval(point, vec2(-9, -15), vec2(3, 1.3)), palette.beak)
  body = min(
    oval(point, vec2(0.5, -6.5), vec2(8.5, 5.5)),
    stroke(point, vec2(6, -7), vec2(9.5, -12), 1.4),
  )
  paint.outlined(min(body, disc(point, vec2(-3.5, -16), 4.6)), rind)
  paint.fill(max(abs(oval(point, vec2(1.5, -7.5), vec2(4.5, 3))) - 0.2, -7.5 - point.y), ink)
  paint.fill(disc(point, vec2(-5, -17), 0.7), ink)
  paint.outlined(
    min(box(point, vec2(-3, -23), vec2(2.2, 2.5)), box(point, vec2(-3, -20.5), vec2(4, 0.4))),
    china,
  )
}

// It has slept through every election so far.
fn cat(edit paint: Paint, point: Vec2, time: F32) {
  stripes =
    smoothstep(0.4, 0.6, sin(point.x * 1.3 + noise(point * 0.3) * 2)) * smoothstep(-6, -9, point.y)
  paint.outlined(
    oval(point, vec2(1, -6.5), vec2(10.5, 7.5 + sin(time * 1.4) * 0.4)),
    fur * (1 - stripes * 0.5),
  )
  paint.outlined(stroke(point, vec2(9, -1), vec2(1, 0.4 + sin(time * 2)), 1.5), fur * 0.6)
  face = vec2(abs(point.x + 5), point.y + 5)
  ears = max(abs(face.x - 3.2) - (face.y + 7.5) * 0.45, face.y + 2)
  paint.outlined(min(oval(face, Vec2.zero(), vec2(5.6, 4.6)), ears), fur * 1.2)
  paint.fill(max(abs(disc(face, vec2(2.3, -0.9), 1.1)) - 0.2, -0.7 - face.y), ink)
  paint.fill(stroke(face, vec2(2.5, 1.6), vec2(7, 2), 0.12), cream)
  paint.fill(disc(face, vec2(0, 1.2), 0.6), palette.rhubarb)
}

fn cake(edit paint: Paint, point: Vec2, time: F32) {
  for tier in 0..3 {
    middle = vec2(F32(tier * tier) * 0.4, -2.5 - F32(tier) * 5.8)
    sponge = box(point, middle, vec2(9.5 - F32(tier) * 2.7, 2.9), 1)
    paint.outlined(sponge, icing)
    paint.fill(max(sponge, point.y - middle.y + 1.2 - abs(sin(point.x * 1.2)) * 1.3), cream)
  }

  paint.outlined(box(point, vec2(1.6, -19), vec2(0.5, 1.8)), china)
  paint.fill(oval(point, vec2(1.6 + sin(time * 9) * 0.15, -22.6), vec2(0.8, 1.4)), palette.custard)
}
