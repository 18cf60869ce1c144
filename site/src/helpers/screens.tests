// The windows that the page has to fit.
import shading { Vec2, vec2 }

// The panels leave the town clear from `top` to `bottom`, as they were once measured on the page.
// All are in pixels. A touch screen has larger panels than the same window has with a mouse.
pub table Screen | width: Int | height: Int | has_touch: Bool | top: F32 | bottom: F32 {
  phone          | 390        | 760         | true            | 204      | 507
  narrow_window  | 390        | 760         | false           | 196      | 586
  sideways_phone | 760        | 390         | true            | 130      | 231
  low_window     | 760        | 390         | false           | 126      | 258
  tablet         | 960        | 600         | true            | 140      | 465
  laptop         | 960        | 600         | false           | 131      | 481
}

pub fn Screen.window(self) -> Vec2 { vec2(F32(@width), F32(@height)) }

// The opening view doesn't measure the panels, as the Race view does. It was fitted to these two
// screens, where it keeps at least this many pixels below `top`.
pub const opening_screens = [Screen.laptop, :narrow_window]
pub const opening_gap = 4.0
