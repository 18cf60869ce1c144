// Some of the fallen let out a "HA", which floats up from the heap.
import graphics { RenderPass }
import shading { Quad, Rgba, Vec2, abs, fract, sin, smoothstep, vec2 }
import ../geometry { stroke }
import ./hoppers { Hopper, Hoppers }
import ./lens { Lens }
import ./paint { Paint }
import ./palette

const share_who_laugh_aloud = 0.05

pub fn draw(edit pass: RenderPass, crowd: Hoppers, eye: Lens) {
  pass.draw_quads(
    crowd.all,
    :premultiplied,
    hopper => quad(hopper, eye),
    (pixel, _) => ha((pixel.uv - 0.5) * 4, eye),
  )
}

fn quad(hopper: Hopper, eye: Lens) -> Quad {
  if hopper.posture != :fallen or fract(hopper.looks * 97) > share_who_laugh_aloud {
    return Quad.square(hopper.to, 0)
  }

  age = (eye.time - hopper.since) / (hopper.until - hopper.since)
  size = 4 * smoothstep(0, 0.1, age) * smoothstep(1, 0.85, age)
  Quad.rectangle(
    hopper.to - vec2(0, 2.5 + age * 4),
    vec2(size, size),
    sin(eye.time * 9 + hopper.looks * 50) * 0.25,
  )
}

fn ha(point: Vec2, eye: Lens) -> Rgba {
  (h, a) = (vec2(abs(point.x + 0.85), point.y), vec2(abs(point.x - 0.8), point.y))
  letter_h =
    min(stroke(h, vec2(0.45, -0.8), vec2(0.45, 0.8), 0), stroke(h, Vec2.zero(), vec2(0.45, 0), 0))
  letter_a =
    min(stroke(a, vec2(0, -0.8), vec2(0.6, 0.8), 0), stroke(a, vec2(0, 0.35), vec2(0.4, 0.35), 0))
  var paint = Paint { blur: eye.pixel, line: 0.22 }
  paint.outlined(min(letter_h, letter_a) - 0.17, palette.cream)
  paint.color * smoothstep(0.4, 0.25, eye.pixel)
}
