// Which part of the town the window shows. A place in the window runs from (0, 0) to (1, 1).
import shading { Camera2d, Vec2, exp, vec2 }
import ./town/plan

// These limit the window's shorter side, in spots.
const closest = 22.0
const farthest = 600.0

// `span` is the number of spots along the window's shorter side, and `aspect` is its width over its
// height.
pub type Camera { center: Vec2, span: F32, pub readonly aspect: F32 = 1.6 }

pub fn Camera.new(center: Vec2, span: F32) -> Camera { Camera { center, span } }

pub fn Camera.resize(edit self, aspect: F32) { @aspect = aspect }

fn Camera.shape(self) -> Vec2 { vec2(max(@aspect, 1), max(1 / @aspect, 1)) }

pub fn Camera.view(self) -> Camera2d {
  size = @shape() * @span
  Camera2d { top_left: @center - size / 2, size }
}

pub fn Camera.to_town(self, in_window: Vec2) -> Vec2 { @view().top_left + in_window * @view().size }

pub fn Camera.to_window(self, in_town: Vec2) -> Vec2 { (in_town - @view().top_left) / @view().size }

// Drags the town by `drag`, and magnifies it about the place where the drag ends.
pub fn Camera.pan_and_zoom(edit self, at: Vec2, drag: Vec2, scale: F32) {
  held = @to_town(at - drag)
  @span = (@span / scale).clamp(closest, farthest)
  @center = (@center + held - @to_town(at)).max(Vec2.zero()).min(plan.size)
}

// Eases toward showing all of these points, with this much to spare.
pub fn Camera.frame(edit self, points: [Vec2], spare: Vec2, seconds: F32) {
  var low = plan.size, high = Vec2.zero()
  for point in points { (low, high) = (low.min(point), high.max(point)) }
  @glide(low.mix(high, 0.5), high - low + spare, seconds)
}

// Eases toward showing all of a rectangle.
pub fn Camera.glide(edit self, center: Vec2, size: Vec2, seconds: F32) {
  ease = 1 - exp(seconds * -1.2)
  @center = @center.mix(center, ease)
  @span *= ((size / @shape()).max_abs_component() / @span).pow(ease)
}
