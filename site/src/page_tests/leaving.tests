// Next town and Recount.
import shading { vec2 }
import test_tabs { css, role, wait }
import ../helpers/speakers { FakeSpeakers, times_heard }
import ../helpers/tabs { ghost_marks, open_town, pressed, tap_at }
import ../helpers/visit { Visit }
import ../news { Names }
import ../sound { Speakers }

with test_tabs

test "in the next town the drum is still down, but isn't keeping time"
    with Speakers = FakeSpeakers {} {
  set_time_limit(4m)
  button = each("Drum down", "Keep time")
  tab = open_town(7, 480, 400, votes: 3000)
  wait(200ms)
  tab.click(button)
  wait(200ms)
  tab.click(role(:button, "Next town"))
  wait(200ms)
  heard = times_heard(:drum)
  wait(2s)
  expect tab.texts(css("h1")) == ["The {Names(8).town} Sack Race"]
  expect pressed(tab) == [false, button == "Drum down"] and times_heard(:drum) == heard

  tab.press("space")
  wait(200ms)
  expect pressed(tab) == [false, false] and times_heard(:drum) == heard + 1
}

test "a recount is the same town, and treats the drum's buttons as the next town does"
    with Speakers = FakeSpeakers {} {
  set_time_limit(4m)
  tab = open_town(7, 480, 400, votes: 3000)
  wait(200ms)
  tab.press("space")
  wait(1s)
  expect ghost_marks(tab).size == 2
  tab.click("Drum down")
  tab.click("Lullaby")
  for (button, town) in [("Recount", 7), ("Next town", 8)] {
    tab.click(role(:button, button))
    wait(100ms)
    expect tab.texts(css(".footnote > *")) == ["Town {town}"]
      and tab.texts(css("time")) == ["0.1 s"]
    expect tab.has_text(css(".crier"), "3,000 votes each")
    wait(1s)
    expect pressed(tab) == [false, true] and tab.attribute("Lullaby", "aria-pressed") == "true"
    expect ghost_marks(tab) == []
  }

  tab.click("Lullaby")
  tab.click("Keep time")
  wait(1s)
  heard = times_heard(:drum)
  tab.click("Recount")
  wait(2s)
  expect pressed(tab) == [false, false]
    and times_heard(:drum) == heard > 1
    and ghost_marks(tab) == []
}

test "a key that's still held walks the drummer in the next town too" {
  set_time_limit(4m)
  tab = open_town(1, 480, 400, votes: 3000)
  wait(200ms)
  tab.key_down("left")
  tab.click(role(:button, "Next town"))
  wait(300ms)
  expect tab.texts(css("h1")) == ["The {Names(2).town} Sack Race"]
  expect tab.attribute("You", "aria-pressed") == "true"  // The camera follows whoever is steered.

  tab.key_up("left")
  tab.click(role(:button, "Next town"))
  wait(300ms)
  expect tab.attribute("Race", "aria-pressed") == "true"
}

test "a tap that began in an earlier race does nothing, and the next is as usual" {
  set_time_limit(8m)
  is_down = each(true, false)
  var page = Visit(7, votes: 3000, width: 960, height: 600)
  wait(200ms)
  if is_down { page.act(:toggle(:napping), tab => tab.click("Drum down")) }
  page.tab.finger_down(css("canvas"), 300.0, 400.0)
  wait(100ms)
  page.tab.click(role(:button, if is_down { "Recount" } else { "Next town" }))
  page.twin = if is_down { page.twin.recount(3000) } else { page.twin.next_town(3000) }
  wait(500ms)
  page.tab.finger_up()
  wait(1s)
  expect pressed(page.tab) == [false, is_down] and ghost_marks(page.tab) == []
  expect page.shows_drummer(is_asleep: is_down)

  place = vec2(300, 400) / page.window
  page.twin.obey(:touch(place))
  page.act(:tap(place), tab => tap_at(tab, 300.0, 400.0, by_finger: true))
  wait(1s)
  expect pressed(page.tab) == [false, false] and ghost_marks(page.tab).is_empty() == is_down
  expect page.shows_drummer()
}

test "Recount and Next town both count when they come in one frame, or with the GPU away" {
  set_time_limit(4m)
  tab = open_town(7, 480, 400, votes: 3000)
  wait(200ms)
  for button in ["Next town", "Recount"] { tab.click(role(:button, button)) }
  wait(100ms)
  expect tab.texts(css(".town")) == ["Town 8"]

  tab.lose_gpu(missing_for: 3s)
  wait(200ms)
  for button in ["Recount", "Next town"] { tab.click(role(:button, button)) }
  wait(100ms)
  expect tab.texts(css(".town")) == ["Town 9"]
}

test "town 0 comes after the last town, and the page stays muted" {
  set_time_limit(4m)
  tab = open_town(4_294_967_295, 960, 600, votes: 100)
  wait(200ms)
  expect tab.texts(css("h1")) == ["The Chipping Muddling Sack Race"]
  expect tab.texts(css(".crier"))
    == ["3,000 votes each, and you slept through it. Here, take the drum!"]

  for button in ["Mute", "Next town"] { tab.click(role(:button, button)) }
  wait(200ms)
  expect tab.texts(css(".town")) == ["Town 0"] and tab.attribute("Mute", "aria-pressed") == "true"
}
