// A world depends only on its seed and its commands, so a test keeps
// a twin of the one in the tab, and asks the twin where to look in the picture.
import shading { Vec2, direction, exp, vec2 }
import test_tabs { BoundingBox, BrowserTab, TestColor, css, wait }
import ../camera { Strip }
import ../cast/figure
import ../controls
import ../election/election { Election }
import ../world { Command, World }
import ./looks { drum_blue, figure_of }
import ./tabs { open_town }

// `began` is when the page's stopwatch would have shown 0.
pub data Visit { tab: BrowserTab, twin: World, window: Vec2, began: Moment }

pub fn Visit.new(
  seed: u32,
  votes: Size = 20_000,
  width: Int = 480,
  height: Int = 400,
  has_touch: Bool = false,
) -> Visit {
  window = vec2(F32(width), F32(height))
  var twin = World(Election(seed, votes))
  twin.resize(window.x / window.y)
  Visit { tab: open_town(seed, width, height, votes, has_touch), twin, window, began: Clock.now() }
}

// Runs the twin until it agrees with the page's stopwatch. That stops at the finish, so after that
// it goes by the time since it last caught up with the race. The twin takes the panels to have been
// where they are now.
pub fn Visit.catch_up(edit self) {
  tenths = @tab.texts(css("time"))[0].cut(' ').0.replace(".", "").to_int()
    else panic("there's no stopwatch")
  if not @tab.texts(css("output")).has("100%") { @began = Clock.now() - 100ms * tenths }
  (top, buttons) = (@tab.bounding_box(css(".top")), @tab.bounding_box(css(".controls")))
  clear = Strip {
    top: F32(top.y + top.height) / @window.y,
    bottom: F32(buttons.y - controls.tempo_room) / @window.y,
  }

  @twin.resize(@window.x / @window.y, clear)
  while @twin.election.crowd.now < (Clock.now() - @began).ms() { @twin.advance(100) }
}

// Drawing is slow in a test, so it's off except for these two frames.
pub fn Visit.draw(edit self) {
  @tab.set_gpu_drawing(true)
  wait(200ms)
  @tab.set_gpu_drawing(false)
  @catch_up()
}

// Takes a step in the tab, which ought to amount to this command.
pub fn Visit.act(edit self, command: Command, step: fn(BrowserTab)) {
  @catch_up()
  step(@tab)
  @twin.obey(command)
  wait(100ms)
}

// Drags a point of the town to the middle of the window, and zooms in by turns of the wheel.
pub fn Visit.zoom_in_on(edit self, point: Vec2, turns: Int) {
  (middle, canvas) = (vec2(0.5, 0.5), css("canvas"))
  (x, y) = (F64(@window.x) / 2, F64(@window.y) / 2)
  @catch_up()
  drag = ((middle - @twin.camera.to_window(point)) * @window).map(F32.round)
  @twin.obey(:touch(middle))  // A drag begins with one.
  @act(:look(middle + drag / @window, drag / @window, 1), tab => {
    tab.point_at(canvas, x, y)
    tab.pointer_down()
    tab.point_at(canvas, x + F64(drag.x), y + F64(drag.y))
    tab.pointer_up()
  })

  @act(:look(middle, Vec2.zero(), exp(0.3 * F32(turns))), tab => {
    for _ in 0..turns { tab.scroll_by(canvas, 0.0, -100.0) }
  })
}

pub fn Visit.color_at(self, in_town: Vec2) -> TestColor {
  seen = @twin.camera.to_window(in_town) * @window
  @tab.color_at(css("canvas"), F64(seen.x), F64(seen.y))
}

// Where a point of the first figure of this kind is drawn, however it's being thrown about.
fn Visit.place_on(self, kind: figure.Kind, point: Vec2, is_ghost: Bool = false) -> Vec2 {
  shown = figure_of(@twin, kind, is_ghost)
  from_waist = point * vec2(1 + shown.squash, 1 - shown.squash) + vec2(0, 5)
  turned = (from_waist.rotate(direction(shown.tilt)) - vec2(0, 5)) * vec2(shown.facing, 1)
  shown.foot + turned * shown.scale * figure.boost(@twin.camera.view()) - vec2(0, shown.lift)
}

pub fn Visit.color_on(self, kind: figure.Kind, point: Vec2, is_ghost: Bool = false) -> TestColor {
  @color_at(@place_on(kind, point, is_ghost))
}

// That point in the window, to the nearest pixel.
pub fn Visit.pixel_on(self, kind: figure.Kind, point: Vec2) -> Vec2 {
  (@twin.camera.to_window(@place_on(kind, point)) * @window).map(F32.round)
}

// Whether that point is outside the window, or one of the page's panels covers it.
pub fn Visit.hides(self, kind: figure.Kind, point: Vec2) -> Bool {
  seen = @twin.camera.to_window(@place_on(kind, point)) * @window
  pixel = BoundingBox { x: F64(seen.x), y: F64(seen.y), width: 1, height: 1 }
  not pixel.overlaps(@tab.bounding_box(css("canvas")))
    or @tab.bounding_boxes(css(".panel")).any(panel => panel.overlaps(pixel))
}

// Draws the page, and looks for the drummer's blue where the twin has them.
pub fn Visit.shows_drummer(edit self, is_asleep: Bool = false) -> Bool {
  @draw()
  seen = if is_asleep {
    @color_on(:sleeper, vec2(-5.5, -0.8))
  } else {
    @color_on(:drummer, vec2(-3.4, -9.8))
  }

  looks_like(seen, drum_blue)
}

// Twelve points in a line, closer together than voters are.
pub fn sweep(middle: Vec2) -> List<Vec2> {
  List.filled_by(12, k => middle + vec2(0.45, 0.2) * F32(k - 6))
}

// Whether a color is close to one that's written as in CSS. There's slack for shading.
pub fn looks_like(seen: TestColor, hex: Int, slack: Int = 32) -> Bool {
  [seen.r - (hex >> 16), seen.g - ((hex >> 8) & 255), seen.b - (hex & 255)].all(
    gap => gap.abs() <= slack
  )
}
