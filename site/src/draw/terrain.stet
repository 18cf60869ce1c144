// The grass, the river and the cobbles.
import gpu
import graphics { Grid, RenderPass }
import shading { Rgb, Vec2, abs, floor, fract, noise, sin, smoothstep, srgb, step, vec2 }
import ../geometry { box }
import ../rules/spot
import ../town/ground { Patch }
import ../town/plan { River }
import ../town/town { Town }
import ./lens { Lens }
import ./paint { Paint }
import ./palette

const dark_grass = srgb(0x37806a)
const light_grass = srgb(0x58a377)
const cobble = srgb(0x352f55)
const plank = srgb(0x6b4a48)
const deep_water = srgb(0x2274b5)

// The race crosses `finish` in the direction `forward`.
pub type Terrain { patches: Grid<Patch>, river: River, finish: Vec2, forward: Vec2 }

pub fn Terrain.new(place: Town) -> Terrain {
  survey = gpu.Buffer.of(place.ground.patches)
  var patches = Grid.filled(spot.columns, spot.rows, Patch { clearance: 0, hazard: 0, square: 0 })
  patches.update((x, y, edit patch) => { patch = survey.items()[y * spot.columns + x] })
  (finish, beyond) = (place.plan.route(0), place.plan.route(0.001))
  Terrain {
    patches,
    river: place.plan.river,
    finish,
    forward: (beyond - finish).normalize_or_zero(),
  }
}

pub fn Terrain.draw(self, edit pass: RenderPass, eye: Lens) {
  pass.fill(pixel => @color_at(pixel.position_2d(), eye))
}

fn Terrain.color_at(self, point: Vec2, eye: Lens) -> Rgb {
  (street, bank) = (@distance_to_street(point), @river.distance(point))
  var paint = Paint { blur: eye.pixel, line: 0.25, color: grass(point).opaque() }
  paint.fill(bank - 1.2, palette.stone * 0.7)
  if bank < 1 {
    shadow = smoothstep(0, 3, @distance_to_street(point - vec2(0, 5)))
    paint.fill(bank, water(point, bank, eye.time) * (0.35 + 0.65 * shadow))
  }

  // On a bridge, the curb thickens into a parapet with posts, and the cobbles give way to planks.
  if bank < 4 {
    paint.outlined(street - 2.4, palette.cream * (0.6 + 0.4 * step(0.4, fract(bank / 2.5))))
    paint.fill(street, plank * (0.6 + 0.5 * smoothstep(0, 0.3, fract(bank / 1.6))))
  } else if street < 3 {
    paint.fill(street - 1.6, palette.stone * 0.8)
    paint.fill(street, cobbles(point, eye.pixel) * @paving(point))
    @chalk_finish(edit paint, point, street)
  }

  paint.color.rgb()
}

fn Terrain.patch_at(self, point: Vec2) -> Patch {
  @patches.sample(point / plan.size, (a, b, t) => a + (b - a) * t)
}

fn Terrain.distance_to_street(self, point: Vec2) -> F32 {
  max(-@patch_at(point).clearance, box(point, plan.size / 2, plan.size / 2))
}

// How light the cobbles are. Squares are laid in rings, corners are worn, and gutters are dark.
fn Terrain.paving(self, point: Vec2) -> F32 {
  patch = @patch_at(point)
  rings = step(patch.square, 0) * smoothstep(0.3, 0.4, sin(patch.square * -0.55))
  (1 + rings * 0.5 + patch.hazard * 0.8) * (0.55 + 0.55 * smoothstep(0, 4, patch.clearance))
}

fn Terrain.chalk_finish(self, edit paint: Paint, point: Vec2, street: F32) {
  offset = vec2((point - @finish).dot(@forward), (point - @finish).cross(@forward))
  is_white = step(0.25, fract((floor(offset.x / 2.5) + floor(offset.y / 2.5)) / 2))
  paint.fill(
    max(box(offset, Vec2.zero(), vec2(2.5, 60)), street),
    palette.ink.mix(palette.cream, is_white),
  )
}

fn grass(point: Vec2) -> Rgb {
  mown = smoothstep(-0.2, 0.2, sin(point.x * 0.3 + point.y * 0.5))
  dark_grass.mix(light_grass, noise(point / 40) * 0.7 + noise(point / 1.5) * 0.15 + mown * 0.1)
}

fn water(point: Vec2, bank: F32, time: F32) -> Rgb {
  ripple = noise(vec2(point.x * 0.3, point.y * 0.9 - time * 2)) * noise(point * 0.2 + time * 0.3)
  foam = max(smoothstep(0.5, 0.56, ripple), smoothstep(0.6, 0.3, abs(bank) - ripple * 2))
  palette.water.mix(deep_water, smoothstep(-1, -9, bank)).mix(palette.cream, foam * 0.4)
}

// The joints fade out once they're too small to see.
fn cobbles(point: Vec2, pixel: F32) -> Rgb {
  staggered = vec2(point.x * 0.7 + floor(point.y) * 0.5, point.y)
  joint = smoothstep(-0.08, 0, box(staggered.map(fract), vec2(0.5, 0.5), vec2(0.48, 0.48), 0.3))
  cobble * (0.85 + noise(staggered.map(floor)) * 0.3 - joint * smoothstep(0.3, 0.1, pixel) * 0.4)
}
