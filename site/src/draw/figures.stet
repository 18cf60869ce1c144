// The leading characters, who are drawn over everything else so that they can't be lost.
import gpu
import graphics { RenderPass }
import shading { Quad, Rgba, Vec2, srgb, vec2 }
import ../cast/figure { Figure, boost, border, waist }
import ../geometry { oval }
import ./goose
import ./latecomer
import ./lens { Lens }
import ./paint { Paint }
import ./palette
import ./politicians
import ./pomp

const pallor = srgb(0xe4f0ff)

pub fn draw(edit pass: RenderPass, all: [Figure], eye: Lens) {
  sized = all.map(figure => Figure { ..figure, scale: figure.scale * boost(eye.view) })

  // Ghosts go first, so that they hide none of the others.
  pass.draw_quads(
    gpu.Buffer.of(sized.sorted_by(figure => (not figure.is_ghost, figure.foot.y))),
    :premultiplied,
    figure => Quad.rectangle(
      figure.foot + waist * figure.scale - vec2(0, figure.lift / 2),
      vec2(20, 20) * figure.scale + vec2(0, figure.lift),
      0,
    ),
    (pixel, figure) => color_at(figure, (pixel.position_2d() - figure.foot) / figure.scale, eye),
  )
}

fn color_at(figure: Figure, on_ground: Vec2, eye: Lens) -> Rgba {
  point = figure.on_body(on_ground)
  var body = Paint { blur: eye.pixel / figure.scale, line: 0.28 }
  match figure.kind {
    :rhubarb => politicians.rhubarb(edit body, point, figure.fuss, eye.time)
    :custard => politicians.custard(edit body, point, figure.fuss, eye.time)
    :drummer => latecomer.drumming(edit body, point, figure.fuss)
    :hat => pomp.hat(edit body, point, eye.time)
    :goose => goose.paint(edit body, point, figure.fuss, figure.wings)
    :sleeper => latecomer.napping(edit body, point, eye.time)
  }

  // A shadow and a sticker's white border lift the figure out of the confetti.
  var backing = Paint { blur: body.blur, line: 0 }
  if figure.kind != :hat and not figure.is_ghost {
    backing.fill(oval(on_ground, Vec2.zero(), vec2(4.4, 1.7)), palette.ink, 0.75)
  }

  backing.fill(body.silhouette - border, palette.cream)
  color = body.color + backing.color * (1 - body.color.a)
  if figure.is_ghost { color.mix(pallor.opaque() * color.a, 0.27) * 0.82 } else { color }
}
