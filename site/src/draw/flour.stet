// Each landing puffs flour. One puff is next to nothing, but those that come together add up to a
// cloud, so the clouds are a picture of who agrees with whom.
import graphics { Frame, RenderPass, Texture }
import shading { Quad, Rgba, Vec2, direction, noise, rgba, smoothstep, transparent, vec2 }
import ./hoppers { Hopper, Hoppers }
import ./lens { Lens }
import ./palette

const puff_seconds = 0.3

// In this texture, red is Rhubarb's flour, green is Custard's, and blue is the drum's share of
// both.
pub fn gather(edit frame: Frame, crowd: Hoppers, eye: Lens) -> Texture {
  // Flour is soft, so about one texel for each spot is plenty.
  size = eye.view.size
  (width, height) = (size.x.to_int_clamped(64, 1024), size.y.to_int_clamped(64, 1024))
  frame.render_to_texture(width, height, transparent, (edit pass) => {
    pass.camera = eye.view
    pass.draw_quads(
      crowd.all,
      :sum,
      hopper => Quad.square(hopper.from - vec2(0, 1), puff_radius(hopper, eye.time)),
      (pixel, hopper) => puff(hopper, pixel.uv, eye.time),
    )
  })
}

fn puff_radius(hopper: Hopper, time: F32) -> F32 {
  age = (time - hopper.since) / puff_seconds
  if hopper.posture == :hopping and age < 1 { 2.8 + age * 1.4 } else { 0 }
}

fn puff(hopper: Hopper, uv: Vec2, time: F32) -> Rgba {
  age = (time - hopper.since) / puff_seconds
  amount = smoothstep(0.5, 0, (uv - 0.5).length()) * smoothstep(0, 0.15, age)
    * smoothstep(1, 0.2, age) * 0.2
  share: F32 = if hopper.camp == :rhubarb { 1 } else { 0 }
  rgba(share, 1 - share, hopper.zeal, 0) * amount
}

pub fn draw(edit pass: RenderPass, flour: Texture, eye: Lens) {
  pass.fill_with_alpha(:alpha, pixel => {
    point = pixel.position_2d()
    billow = vec2(noise(point * 0.5 + eye.time), noise(point * 0.5 - eye.time + 40)) - 0.5
    grain = 0.82 + noise(point * 7) * 0.36
    cloud(pixel.sample(flour, pixel.uv + billow * 1.6 / eye.view.size) * grain, eye)
  })
}

// Thick flour is paler, and the drum's is edged in blue. Close up it's more sheer, so that the
// people show through.
fn cloud(found: Rgba, eye: Lens) -> Rgba {
  both = found.r + found.g + 0.0001
  thickness = both + found.b * 0.5
  tint = palette.rhubarb.mix(palette.custard, smoothstep(0.25, 0.8, found.g / both))
  color = tint.mix(palette.cream, 0.22 + smoothstep(0.2, 1.1, thickness) * 0.55)
  rim = smoothstep(0.1, 0.5, found.b / both) * smoothstep(0.65, 0.35, thickness)
  opacity = smoothstep(0.1, 0.6, thickness) * (0.7 + 0.24 * smoothstep(0.04, 0.25, eye.pixel))

  // Sheer flour would look beige against the dark cobbles, so it's brightened to make up.
  (color.mix(palette.drum + 0.25, rim * 0.8) / max(opacity + 0.06, 0.8)).with_alpha(opacity)
}

// How hard the crowd is landing at this distance round a point, from 0 to 1.
pub fn tremor(flour: Texture, point: Vec2, distance: F32, eye: Lens) -> F32 {
  var total: F32 = 0
  for k in 0..6 {
    found = flour.sample((point + direction(F32(k)) * distance - eye.view.top_left) / eye.view.size)
    total += found.r + found.g
  }

  smoothstep(0.2, 1.5, total)
}
