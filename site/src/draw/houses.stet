// Crooked houses and lollipop trees, which jump when the crowd lands next to them.
import gpu
import graphics { RenderPass, Texture }
import shading { Rgb, Rgba, Vec2, abs, floor, fract, noise, sin, smoothstep, srgb, step, vec2 }
import ../geometry { box, disc, oval, stroke }
import ../town/buildings { Building }
import ./flour
import ./lens { Card, Lens }
import ./paint { Paint }
import ./palette

const walls = [srgb(0xe9e6f2), srgb(0xc3e3e0), srgb(0xcfc4ec), srgb(0xb5d2ee), srgb(0xf0e4d2)]
const roofs = [srgb(0x3f5fae), srgb(0x23858f), srgb(0x6a55ad), srgb(0x4a86c5), srgb(0x39477e)]
const leaves = [srgb(0x1f7060), srgb(0x2f8c60), srgb(0x66b06c), srgb(0x26807c), srgb(0x479d6a)]
const glass = srgb(0x33457a)
const bark = srgb(0x54404a)

pub fn draw(edit pass: RenderPass, all: gpu.Buffer<Building>, puffs: Texture, eye: Lens) {
  eye.stand(
    edit pass,
    all,
    building => card(building, puffs, eye),
    (building, point) => color_at(building, point, eye),
  )
}

fn card(building: Building, puffs: Texture, eye: Lens) -> Card {
  Card {
    foot: building.foot,
    lift: flour.tremor(puffs, building.foot - vec2(0, 4), 12, eye) * 0.7,
    top_left: vec2(-building.half_width - 2.5, -building.height - 1.5),
    bottom_right: vec2(building.half_width + 2.5, 1.5),
  }
}

fn color_at(building: Building, point: Vec2, eye: Lens) -> Rgba? {
  var paint = Paint { blur: eye.pixel, line: 0.22 }
  paint.fill(oval(point, vec2(0.8, -0.2), vec2(building.half_width + 1, 1.5)), palette.ink, 0.35)
  if building.kind == :house {
    lean = (fract(building.looks * 17) - 0.5) * 0.16
    house(edit paint, building, point + vec2(point.y * lean, 0))
  } else {
    tree(edit paint, building, point + vec2(point.y * sin(eye.time + building.foot.x) * 0.03, 0))
  }

  paint.finish()
}

fn pick(colors: [Rgb; 5], chance: F32) -> Rgb { colors[(fract(chance) * 5).to_int_clamped(0, 4)] }

fn house(edit paint: Paint, home: Building, point: Vec2) {
  (half, eaves) = (home.half_width, home.height * 0.55)
  wall = pick(walls, home.looks * 7) * (0.6 + 0.3 * smoothstep(-eaves + 0.7, -eaves + 0.9, point.y))
  paint.outlined(box(point, vec2(0, -eaves / 2), vec2(half - 0.3, eaves / 2)), wall)
  paint.fill(
    max(box(point, vec2(0, 0), vec2(0.8, 2.6), 0.8), point.y),
    pick(roofs, home.looks * 29),
  )
  for storey in 0..2 {
    pane = vec2(abs(point.x) - half * 0.55, point.y + 1.7 + F32(storey) * eaves * 0.42)
    paint.fill(
      max(box(pane, Vec2.zero(), vec2(0.7, 0.8), 0.1), 0.07 - min(abs(pane.x), abs(pane.y))),
      glass,
    )
  }

  // Every household has hung out its colors.
  side = if fract(home.looks * 53) < 0.5 { palette.rhubarb } else { palette.custard }
  paint.fill(max(abs(point.x) + (point.y + 3) * 0.3, -eaves + 0.8 - point.y), side)
  roof(edit paint, home, point + vec2(0, eaves), home.height - eaves)
}

// `point` is measured from the middle of the eaves. A narrow house's roof comes to a point.
fn roof(edit paint: Paint, home: Building, point: Vec2, rise: F32) {
  paint.outlined(
    box(point, vec2(home.half_width * 0.5, -rise * 0.7), vec2(0.6, rise * 0.42)),
    palette.stone * 0.6,
  )
  slope: F32 = if home.half_width < 5 { 0.72 } else { 0.3 }
  sides = (abs(point.x) - home.half_width - 0.6 - point.y * slope) * 0.85
  course = point.y * 0.9 - abs(sin(point.x * 2.4 + floor(point.y * 0.9) * 1.57)) * 0.3
  tiles = pick(roofs, home.looks * 13) * (1.1 - 0.3 * fract(course))
    * (1 - 0.25 * step(0, point.x) * step(0.5, slope))
  paint.outlined(max(sides, abs(point.y + rise / 2) - rise / 2), tiles)
}

fn tree(edit paint: Paint, plant: Building, point: Vec2) {
  (radius, heart) = (plant.half_width, vec2(0, plant.half_width - plant.height))
  paint.outlined(stroke(point, vec2(0, -0.3), heart, 0.45), bark)
  ruffle = (noise(point * 0.8 + plant.looks * 50) - 0.5) * 0.9
  (crown, green) = (disc(point, heart, radius) + ruffle, pick(leaves, plant.looks * 11))
  paint.outlined(crown, green * 0.65)
  paint.fill(
    max(crown, disc(point, heart - radius * 0.3, radius * 0.9) + ruffle * 1.5),
    green * 1.1,
  )
}
