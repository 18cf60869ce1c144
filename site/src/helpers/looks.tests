// How the tests find the leading characters, and what they expect them to look like. The points and
// colors are written out again here, so that they check draw/ and don't just follow it.
import shading { vec2 }
import ../cast/figure { Figure, Kind }
import ../rules/camp { Camp }
import ../world { World }

// The first of this kind.
pub fn figure_of(world: World, kind: Kind, is_ghost: Bool = false) -> Figure {
  world.figures().first_where(it => it.kind == kind and it.is_ghost == is_ghost)
    else panic("there's no such figure")
}

pub fn candidate_of(world: World, side: Camp) -> Figure {
  figure_of(world, if side == :rhubarb { :rhubarb } else { :custard })
}

pub table color_of(side: Camp) -> Int {
  :rhubarb => 0xff3d7f
  :custard => 0xffcf33
}

pub const drum_blue = 0x4df3ff

// The middle of a goose's body, in its drawing.
pub const belly = vec2(-0.4, -3.8)
