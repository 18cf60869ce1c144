// The town is seen from above, but whatever stands in it is drawn from the front, as on a
// storybook map. The lower on the map a thing stands, the nearer it is.
import gpu
import graphics { RenderPass }
import shading { Camera2d, Rgba, Vec2, vec2, vec4 }

// `pixel` is the width of a pixel in spots, and `time` is in seconds since the race began.
pub data Lens { view: Camera2d, pixel: F32, time: F32 }

// The card that a thing is painted on. It stands at `foot`, and is raised by `lift`. `top_left` and
// `bottom_right` are measured from the raised foot.
pub data Card { foot: Vec2, lift: F32 = 0, top_left: Vec2, bottom_right: Vec2 }

// Draws a card for each item, and the nearer ones hide the farther in whatever order they come.
// `color` is given a point that's measured from the card's foot.
pub inline fn Lens.stand<Item: Plain>(
  self,
  edit pass: RenderPass,
  items: gpu.Buffer<Item>,
  card_for: pure fn(Item) -> Card,
  color: pure fn(Item, Vec2) -> Rgba?,
) {
  pass.draw(
    :triangle_strip,
    4,
    items.size,
    :alpha,
    (corner, k) => {
      card = card_for(try items.items().get(k))
      point =
        card.top_left + (card.bottom_right - card.top_left) * vec2(F32(corner % 2), F32(corner / 2))
      seen = @view.project(card.foot + point - vec2(0, card.lift))
      (vec4(seen.x, seen.y, 0.6 - card.foot.y / 4000, 1), point)
    },
    (_, point, k) => color(try items.items().get(k), point),
    depth: :test_and_write,
  )
}
