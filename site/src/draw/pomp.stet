// The Hat of Office, and the confetti.
import gpu
import graphics { RenderPass }
import shading { Quad, Rgb, Vec2, direction, fract, random, saturate, sin, srgb, vec2 }
import ../geometry { box, disc, oval }
import ../rules/race { Outcome }
import ./lens { Lens }
import ./paint { Paint }
import ./palette { cream }

const velvet = srgb(0x7a4fd0)
const scrap_count = 400

pub fn hat(edit paint: Paint, point: Vec2, time: F32) {
  plume = (point - vec2(3.5, -2)).rotate(direction(sin(time * 5) * 0.08 - 0.4))
  paint.outlined(oval(plume, vec2(0, -5), vec2(1.5, 5)) + sin(plume.y * 5) * 0.12, palette.drum)
  crown = box(point, vec2(0, -4.8), vec2(3.9 - point.y * 0.1, 4.8), 1)
  paint.outlined(min(crown, oval(point, vec2(0, -0.4), vec2(7, 1))), velvet * (1 - point.x * 0.07))
  paint.fill(max(crown, box(point, vec2(0, -2.4), vec2(6, 0.8))), cream)
  paint.outlined(
    disc(point, vec2(0, -2.4), 1.2),
    if point.x < 0 { palette.rhubarb } else { palette.custard },
  )
}

// It falls in front of the window, and thickens over the first few `seconds` of the ceremony.
pub fn draw_confetti(edit pass: RenderPass, outcome: Outcome, seconds: F32, eye: Lens) {
  color = confetti_color(outcome)
  count = (saturate(seconds / 3) * scrap_count).to_int_clamped(1, scrap_count)
  scraps = List.filled_by(count, k => vec2(random(2 * k), random(2 * k + 1)))
  pass.draw_quads(
    gpu.Buffer.of(scraps),
    :alpha,
    luck => scrap(luck, eye),
    (_, luck) => {
      (if fract(luck.x * 77) < 0.7 { color } else { cream }).opaque()
    },
  )
}

fn confetti_color(outcome: Outcome) -> Rgb {
  if outcome is :won(side) { palette.of(side) } else { palette.drum }
}

test confetti_color {
  :won(:rhubarb) => palette.rhubarb
  :won(:custard) => palette.custard
  :dead_heat     => palette.drum
}

fn scrap(luck: Vec2, eye: Lens) -> Quad {
  flutter = eye.time * (2 + luck.y * 3) + luck.x * 90
  in_window =
    vec2(luck.x + sin(flutter * 0.5) * 0.015, fract(luck.y * 31 + eye.time * (0.1 + luck.y * 0.1)))
  size = vec2(0.014, 0.009 * sin(flutter * 2)) * min(eye.view.size.x, eye.view.size.y)
  Quad.rectangle(eye.view.top_left + in_window * eye.view.size, size, flutter)
}
