// Which part of the town the window shows. A place in the window runs from (0, 0) to (1, 1).
import shading { Camera2d, Vec2, exp, vec2 }
import ./town/plan

// These limit a zoom by hand, in spots along the window's shorter side.
const closest = 22.0
const farthest = 600.0

// What has to be seen is brought into sight this many times faster than a glide.
const haste = 6.0

// The strip across the window that no panel covers.
pub data Strip { top: F32 = 0, bottom: F32 = 1 }

// If the panels leave less of the window's height than this, no view would be worth seeing, so it
// may run on behind the lower one.
const narrowest_strip = 0.25

// `span` is the number of spots along the window's shorter side, and `aspect` is its width over its
// height.
pub type Camera { center: Vec2, span: F32, pub readonly aspect: F32 = 1.6, clear: Strip = Strip {} }

pub fn Camera.new(center: Vec2, span: F32) -> Camera { Camera { center, span } }

pub fn Camera.resize(edit self, aspect: F32, clear: Strip = Strip {}) {
  @aspect = aspect
  @clear = Strip { ..clear, bottom: max(clear.bottom, clear.top + narrowest_strip) }
}

fn Camera.shape(self) -> Vec2 { vec2(max(@aspect, 1), max(1 / @aspect, 1)) }

pub fn Camera.view(self) -> Camera2d {
  size = @shape() * @span
  Camera2d { top_left: @center - size / 2, size }
}

pub fn Camera.to_town(self, in_window: Vec2) -> Vec2 { @view().top_left + in_window * @view().size }

pub fn Camera.to_window(self, in_town: Vec2) -> Vec2 { (in_town - @view().top_left) / @view().size }

// Drags the town by `drag`, and magnifies it about the place where the drag ends.
pub fn Camera.pan_and_zoom(edit self, at: Vec2, drag: Vec2, scale: F32) {
  held = @to_town(at - drag)
  @span = (@span / scale).clamp(closest, max(farthest, @span))  // A race can take it farther.
  @center = (@center + held - @to_town(at)).max(Vec2.zero()).min(plan.size)
}

// Eases toward showing all of `points`, with this much to spare. It moves over or stands back from
// there as far as it takes to keep `in_sight` clear of the panels, and hurries if they aren't.
pub fn Camera.frame(edit self, points: [Vec2], spare: Vec2, in_sight: [Vec2], seconds: F32) {
  (low, high) = bounds(points)
  @ease_toward(@fitted(low.mix(high, 0.5), high - low + spare).showing(in_sight), seconds)
  @ease_toward(@showing(in_sight), seconds * haste)
}

// Eases toward showing all of a rectangle.
pub fn Camera.glide(edit self, center: Vec2, size: Vec2, seconds: F32) {
  @ease_toward(@fitted(center, size), seconds)
}

fn Camera.fitted(self, center: Vec2, size: Vec2) -> Camera {
  Camera { ..self, center, span: (size / @shape()).max_abs_component() }
}

// The view that's most like this one, and has all of these points in the clear strip.
fn Camera.showing(self, points: [Vec2]) -> Camera {
  (low, high) = bounds(points)
  (near, far) = (vec2(0, @clear.top) - 0.5, vec2(1, @clear.bottom) - 0.5)
  span = max(@span, ((high - low) / (far - near) / @shape()).max_abs_component())
  size = @shape() * span
  Camera { ..self, center: @center.min(low - near * size).max(high - far * size), span }
}

fn Camera.ease_toward(edit self, goal: Camera, seconds: F32) {
  ease = 1 - exp(seconds * -1.2)
  @center = @center.mix(goal.center, ease)
  @span *= (goal.span / @span).pow(ease)
}

fn bounds(points: [Vec2]) -> (Vec2, Vec2) {
  var low = plan.size, high = Vec2.zero()
  for point in points { (low, high) = (low.min(point), high.max(point)) }
  (low, high)
}
