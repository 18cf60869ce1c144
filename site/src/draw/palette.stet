// The camps have the warm colors to themselves, so the town is painted in cool ones.
import shading { Rgb, srgb }
import ../rules/camp { Camp }

pub const rhubarb = srgb(0xff3d7f)
pub const custard = srgb(0xffcf33)
pub const drum = srgb(0x4df3ff)
pub const ink = srgb(0x221a38)
pub const cream = srgb(0xfff6e3)
pub const stone = srgb(0xb4b3cf)
pub const beak = srgb(0xff8a2b)
pub const water = srgb(0x2f9fd0)

const stewed_rhubarb = srgb(0xb81e63)
const baked_custard = srgb(0xe08a12)
const pale_skin = srgb(0xffdcc0)
const dark_skin = srgb(0x7d4a2b)

pub fn of(side: Camp) -> Rgb {
  if side == :rhubarb { rhubarb } else { custard }
}

// Yellow turns olive if it's only dimmed, so each camp has a shade of its own.
pub fn shade_of(side: Camp) -> Rgb {
  if side == :rhubarb { stewed_rhubarb } else { baked_custard }
}

pub fn skin(tone: F32) -> Rgb { pale_skin.mix(dark_skin, tone) }
