// Shooing the geese.
import shading { Vec2, direction, vec2 }
import test_tabs { css, wait }
import ../geometry { middle_of }
import ../helpers/looks { belly, figure_of }
import ../helpers/speakers { FakeSpeakers, times_heard }
import ../helpers/tabs { ghost_marks, pressed }
import ../helpers/visit { Visit, looks_like }
import ../sound { Speakers }

with test_tabs

test "G sends a goose flapping up over its shadow, with one honk" with Speakers = FakeSpeakers {} {
  set_time_limit(8m)
  var page = Visit(7, votes: 3000)
  wait(200ms)
  page.act(:shoo, tab => tab.press("g"))
  expect times_heard(:honk) == 0

  page.act(:steer(vec2(-1, 0)), tab => tab.key_down("left"))
  wait(4s)
  page.act(:steer(vec2(-1, 1)), tab => tab.key_down("down"))
  page.act(:steer(vec2(0, 1)), tab => tab.key_up("left"))
  wait(2900ms)
  page.act(:steer(Vec2.zero()), tab => tab.key_up("down"))
  page.zoom_in_on(middle_of(page.twin.election.goose(0)) - vec2(0, 6), 4)
  heard = times_heard(:drum)  // The drag began with one.
  page.act(:shoo, tab => tab.key_down("g"))
  wait(1s)
  page.draw()
  expect times_heard(:honk) == 1 and times_heard(:drum) == heard
  bird = figure_of(page.twin, :goose)
  expect bird.lift >= 8 and looks_like(page.color_on(:goose, vec2(2.2, -6.5)), 0xfff6e3)
  expect looks_like(page.color_at(bird.foot), 0x221a38, slack: 16)
  wing = vec2(0.2, -4.2) + vec2(-5.5, 0).rotate(direction(bird.wings * 1.1))
  expect looks_like(page.color_on(:goose, wing), 0xb4b3cf)

  // A key that's held doesn't shoo it again.
  wait(9s)
  page.tab.key_repeat("g")
  page.draw()
  expect times_heard(:honk) == 1 and looks_like(page.color_on(:goose, vec2(-0.8, -3.6)), 0xb4b3cf)
}

test "a tap on a goose's body shoos it from near or far, and a pinch doesn't"
    with Speakers = FakeSpeakers {} {
  set_time_limit(8m)
  ((width, height), is_close) = (each((960, 600), (390, 760)), each(false, true))
  var page = Visit(7, votes: 3000, width, height)
  canvas = css("canvas")
  page.act(:watch(:town), tab => tab.click("Town"))
  wait(4s)
  if is_close {
    page.catch_up()
    page.zoom_in_on(middle_of(page.twin.election.goose(0)) - vec2(0, 3), 12)
    expect min(page.twin.camera.view().size.x, page.twin.camera.view().size.y) == 22
  }

  page.catch_up()
  heard = times_heard(:drum)
  var at = page.pixel_on(:goose, belly)
  for finger in [1, 2] {
    page.tab.finger_down(canvas, F64(at.x), F64(at.y), finger: finger)
  }

  for finger in [2, 1] { page.tab.finger_up(finger: finger) }
  wait(100ms)
  expect times_heard(:honk) == 0

  page.catch_up()
  at = page.pixel_on(:goose, belly)
  page.act(:touch(at / page.window), tab => tab.finger_down(canvas, F64(at.x), F64(at.y)))
  page.act(:tap(at / page.window), tab => tab.finger_up())
  expect times_heard(:honk) == 1
    and times_heard(:drum) == heard
    and page.tab.count(css(".tempo")) == 0
  expect page.tab.attribute("Town", "aria-pressed") == "{not is_close}"
}

test "a drag that begins on a goose moves the view, and leaves it on the ground"
    with Speakers = FakeSpeakers {} {
  set_time_limit(8m)
  var page = Visit(7, votes: 3000, width: 960, height: 600)
  page.act(:watch(:town), tab => tab.click("Town"))
  wait(4s)
  page.catch_up()
  at = page.pixel_on(:goose, belly)
  page.tab.point_at(css("canvas"), F64(at.x), F64(at.y))
  page.tab.pointer_down()
  page.tab.point_at(css("canvas"), F64(at.x) + 60, F64(at.y))
  page.tab.pointer_up()
  wait(200ms)
  expect page.tab.attribute("Town", "aria-pressed") == "false"
  expect times_heard(:honk) == 0 and times_heard(:drum) == 0 and ghost_marks(page.tab) == []
}
