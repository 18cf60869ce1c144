// The camera, and the candidates that it follows.
import shading { Vec2, direction, vec2 }
import test_tabs { css, wait }
import ../cast/figure { Kind }
import ../helpers/looks { color_of }
import ../helpers/tabs { open_town, pressed }
import ../helpers/visit { Visit, looks_like }
import ../rules/camp { Camp }

with test_tabs

// Both candidates are drawn where the twin has them, and nothing hides their heads or their feet.
fn shows_both_candidates(edit page: Visit) -> Bool {
  page.draw()
  [(Kind.rhubarb, color_of(:rhubarb)), (Kind.custard, color_of(:custard))].all(
    ((kind, sack)) => looks_like(page.color_on(kind, vec2(-1.5, -3.5)), sack)
      and not [vec2(0, -13), vec2(0, 0)].any(point => page.hides(kind, point))
  )
}

test "each candidate is drawn in their own color, as far on as they've been thumped" {
  set_time_limit(4m)
  var page = Visit(1)
  page.zoom_in_on(page.twin.election.whereabouts(:rhubarb), 4)
  wait(8s)
  page.draw()
  expect page.twin.election.race.paces(:rhubarb) > 600
  expect looks_like(page.color_on(:rhubarb, vec2(-1.3, -4)), color_of(:rhubarb))
  expect looks_like(page.color_on(:custard, vec2(-1.6, -3.5)), color_of(:custard))
}

// Town 7 runs clockwise, and town 2 the other way.
test "both candidates' faces and sacks can be seen on the starting line" {
  set_time_limit(8m)
  (width, height) = each((960, 600), (390, 760))
  var page = Visit(each(7, 2), votes: 3000, width, height)
  page.draw()
  expect Camp.all.all(side => page.twin.election.race.paces(side) < 50)  // That's half a spot.
  for (kind, head, skin, sack) in [
    (Kind.rhubarb, vec2(0, -8.4), 0xf6d3b8, color_of(:rhubarb)),
    (Kind.custard, vec2(0, -7.4), 0xb18c74, color_of(:custard)),
  ] {
    // A face is only a few pixels wide, and has eyes and more on it.
    face = List.filled_by(12, k => head + direction(F32(k) / 2) * 1.4)
    expect face.any(point => looks_like(page.color_on(kind, point), skin))
    expect looks_like(page.color_on(kind, vec2(-1.5, -3.5)), sack)
    expect not (face + [vec2(0, -13), vec2(0, 0)]).any(point => page.hides(kind, point))
  }
}

test "the camera follows the race until it's told otherwise" {
  set_time_limit(4m)
  var page = Visit(1)
  wait(8s)
  page.catch_up()
  expect page.twin.camera.view().size.y < 200
  for side in Camp.all {
    expect (page.twin.camera.to_window(page.twin.election.whereabouts(side)) - 0.5).length() < 0.3
  }

  expect page.tab.attribute("Race", "aria-pressed") == "true"
  page.zoom_in_on(vec2(300, 100), 1)
  expect page.tab.attribute("Race", "aria-pressed") == "false"
  page.act(:watch(:town), tab => tab.click("Town"))
  expect page.tab.attribute("Town", "aria-pressed") == "true"
}

test "on a phone, a leader who's far ahead is still in sight" {
  set_time_limit(10m)
  var page = Visit(18, votes: 3000, width: 390, height: 760, has_touch: true)
  wait(84800ms)
  expect shows_both_candidates(edit page)
}

test "on a phone that's on its side, both candidates are in sight" {
  set_time_limit(10m)
  var page = Visit(7, votes: 3000, width: 760, height: 390, has_touch: true)
  wait(70s)
  expect shows_both_candidates(edit page)
  expect page.tab.texts(css("output")) == ["38%", "31%"]
}

test "the keyboard zooms in and out, as the wheel does" {
  set_time_limit(4m)
  var page = Visit(1, votes: 3000)
  page.act(:watch(:you), tab => tab.press_in("You", "enter"))
  wait(3s)
  for (name, scale) in [("+", F32(1.25)), ("=", 1.25), ("+", 1.25), ("-", 0.8), ("+", 1.25)] {
    page.act(:look(vec2(0.5, 0.5), Vec2.zero(), scale), tab => tab.press(name))
  }

  expect page.shows_drummer()
}

test "a drag, a pinch or the wheel still moves the view from over the scoreboard" {
  set_time_limit(4m)
  tab = open_town(7, 390, 760, votes: 3000)
  wait(200ms)
  body = css("body")
  match each(0..3) {
    0 => {
      tab.finger_down(body, 100.0, 60.0)
      tab.finger_move(body, 100.0, 300.0)
    }
    1 => {
      tab.finger_down(body, 100.0, 60.0)
      tab.finger_down(body, 200.0, 60.0, finger: 2)
      tab.finger_move(body, 300.0, 60.0, finger: 2)
    }
    else => tab.scroll_by(css(".scoreboard"), 0.0, -100.0)
  }

  wait(100ms)
  expect tab.attribute("Race", "aria-pressed") == "false"
}
