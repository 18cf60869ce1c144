// A ring on the ground round the spot where each candidate's thumps are counted. The candidate may
// be drawn elsewhere, in midair or to one side.
import gpu
import graphics { RenderPass }
import shading { Quad, Vec2, abs, sin }
import ../election/election { Election }
import ../geometry { middle_of }
import ../rules/camp { Camp }
import ../rules/crowd { thump_reach }
import ./lens { Lens }
import ./paint { Paint }
import ./palette

data Target { side: Camp, center: Vec2 }

pub fn draw(edit pass: RenderPass, vote: Election, eye: Lens) {
  targets = Camp.all.map(side => Target { side, center: middle_of(vote.candidate(side)) })
  pass.draw_quads(
    gpu.Buffer.of(targets),
    :premultiplied,
    target => Quad.square(target.center, thump_reach + 2),
    (pixel, target) => {
      offset = pixel.position_2d() - target.center

      // Each camp's dashes fall in the other's gaps, so both show when the two are level.
      phase: F32 = if target.side == :rhubarb { 1 } else { -1 }
      dashes = sin(offset.y.atan2(offset.x + 0.001) * 16) * phase * 0.75 + 0.25
      ring = max(abs(offset.length() - thump_reach) - 0.55, dashes)
      var paint = Paint { blur: eye.pixel, line: 0.25 }
      paint.outlined(abs(offset.length() - thump_reach - 0.9) - 0.2, palette.cream)
      paint.outlined(ring, palette.of(target.side))
      paint.color
    },
  )
}
