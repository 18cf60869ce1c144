// How one of the leading characters stands at this moment.
import shading { Camera2d, Vec2, direction, vec2 }

// A figure turns about this point, and has a white border this wide.
pub const waist = vec2(0, -5)
pub const border = 0.7

pub type Kind = rhubarb | custard | drummer | sleeper | goose | hat

// `tilt` is in radians, `facing` is 1 for right and -1 for left, and `fuss` runs from 0 for calm to
// 1 for flailing. `wings` runs from 0 for folded to 1 for the top of a flap.
pub data Figure {
  kind: Kind,
  foot: Vec2,
  lift: F32 = 0,
  tilt: F32 = 0,
  squash: F32 = 0,
  facing: F32 = 1,
  fuss: F32 = 0,
  wings: F32 = 0,
  scale: F32 = 1,
  is_ghost: Bool = false,
}

// The point of the upright drawing that shows at `on_ground`, which is measured from the foot in
// the drawing's own units.
pub fn Figure.on_body(self, on_ground: Vec2) -> Vec2 {
  raised = vec2(on_ground.x * @facing, on_ground.y + @lift / @scale)
  ((raised - waist).rotate(direction(-@tilt)) + waist) / vec2(1 + @squash, 1 - @squash)
}

// From far off, figures are drawn this many times larger than life.
pub fn boost(view: Camera2d) -> F32 { max(min(view.size.x, view.size.y) / 230, 1) }
