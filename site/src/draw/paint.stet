// A shader builds up a pixel by laying flat shapes over one another, like cut paper.
import shading { Rgb, Rgba, saturate, transparent }
import ./palette

// `blur` is the width of a pixel, and `line` the width of an outline. `color` is premultiplied.
// `silhouette` is the distance to the nearest shape that has an outline.
pub data Paint { blur: F32, line: F32, color: Rgba = transparent, silhouette: F32 = 1000 }

pub fn Paint.fill(edit self, distance: F32, color: Rgb, opacity: F32 = 1) {
  @color = @color.mix(color.opaque(), saturate(0.5 - distance / @blur) * opacity)
}

pub fn Paint.outlined(edit self, distance: F32, color: Rgb) {
  @fill(distance - @line, palette.ink)
  @fill(distance, color)
  @silhouette = min(@silhouette, distance)
}

// A pixel that's nearly clear is left alone, so that it doesn't hide what's behind it.
pub fn Paint.finish(self) -> Rgba? {
  if @color.a < 0.2 { none } else { (@color.rgb() / @color.a).with_alpha(@color.a) }
}
