// The windows that the page has to fit.
import shading { Vec2, vec2 }

// The panels at the top of the page reach this far down these two windows, in pixels.
pub const windows = [(vec2(960, 600), F32(135)), (vec2(390, 760), F32(200))]

// A window, whose panels leave the town clear from `top` to `bottom`. All are in pixels.
pub data Screen { window: Vec2, has_touch: Bool, top: F32, bottom: F32 }

pub const screens = [
  Screen { window: vec2(390, 760), has_touch: true, top: 204, bottom: 507 },
  Screen { window: vec2(390, 760), has_touch: false, top: 196, bottom: 586 },
  Screen { window: vec2(760, 390), has_touch: true, top: 130, bottom: 231 },
  Screen { window: vec2(760, 390), has_touch: false, top: 126, bottom: 258 },
  Screen { window: vec2(960, 600), has_touch: true, top: 140, bottom: 465 },
  Screen { window: vec2(960, 600), has_touch: false, top: 131, bottom: 481 },
]
