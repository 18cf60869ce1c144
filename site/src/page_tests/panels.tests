// What the panels say, that they fit, and which taps they stop.
import shading { vec2 }
import test_tabs { BrowserTab, becomes_true, css, wait }
import ../controls
import ../helpers/screens { Screen }
import ../helpers/speakers { FakeSpeakers, times_heard }
import ../helpers/tabs { everything_fits, ghost_marks, open_town, pressed, tap_at }
import ../helpers/visit { Visit }
import ../rules/camp { Camp }
import ../sound { Speakers }

with test_tabs

fn click_on(tab: BrowserTab, selector: Str) {
  panel = tab.bounding_box(css(selector))
  tap_at(tab, panel.x + panel.width / 2, panel.y + panel.height / 2)
}

test "the scoreboard and the crier follow the race" {
  set_time_limit(4m)
  var page = Visit(1)
  wait(1s)
  expect page.tab.texts(css("h1")) == ["The Nether Deadlock Sack Race"]
  expect page.tab.has_text(css(".crier"), "20,000 votes each, and you slept through it")
  wait(8s)
  expect page.tab.texts(css(".runner span"))
    == ["Rhubarb Aunt Agatha Tart", "Custard Uncle Monty Dollop"]
  expect page.tab.has_text(css(".crier"), "Neither candidate can hop")

  // A tie would hide a mix-up between the two.
  expect becomes_true(
    60s,
    () => page.tab.texts(css("output")) is [first, second] and first != second,
  )
  page.catch_up()
  expect page.tab.texts(css("output"))
    == Camp.all.map(side => "{page.twin.election.race.paces(side) / 560}%")
}

test "the hint says that I can shoo a goose, and everything still fits" {
  set_time_limit(4m)
  (width, height) = each((960, 600), (390, 760))
  tab = open_town(7, width, height, votes: 3000)
  wait(200ms)
  tab.press("space")
  wait(200ms)
  expect tab.is_visible(
    "Tap a beat on the town, or use Space and the arrows. Tap a goose, or press G, to shoo it."
  )
  expect everything_fits(tab, width, height) and not tab.overflows_horizontally(css(".controls"))
}

test "the tempo's label fits in the room that the Race view leaves for it" {
  set_time_limit(4m)
  tab = open_town(7, 760, 390, votes: 3000, has_touch: each(true, false))
  wait(200ms)
  tab.press("space")
  wait(200ms)
  expect tab.bounding_box(css(".controls")).y - tab.bounding_box(css(".tempo")).y
    <= controls.tempo_room
}

test "I can click the scoreboard and the crier, and still have slept through it"
    with Speakers = FakeSpeakers {} {
  set_time_limit(15m)
  var page = Visit(7, votes: 3000, width: 960, height: 600)
  wait(10s)
  for panel in [".scoreboard", ".crier"] {
    click_on(page.tab, panel)
    wait(2s)
    expect times_heard(:drum) == 0 and page.tab.count(css(".tempo")) == 0
  }

  expect ghost_marks(page.tab) == [] and page.shows_drummer()
  wait(175s)
  expect page.tab.texts(css(".crier"))
    == ["You slept through it. Rhubarb won in 162.9 s, with you or without you."]
}

test "a click on the scoreboard or the crier leaves the drum down" {
  set_time_limit(4m)
  tab = open_town(7, 960, 600, votes: 3000)
  wait(200ms)
  tab.click("Drum down")
  for panel in [".scoreboard", ".crier"] {
    click_on(tab, panel)
    wait(200ms)
    expect pressed(tab) == [false, true]
  }
}

test "a click between the scoreboard and the crier is a beat and a walk, and so is one on the tempo"
    with Speakers = FakeSpeakers {} {
  set_time_limit(8m)
  var page = Visit(7, votes: 3000, width: 960, height: 600)
  wait(10s)
  for k, pixel in [vec2(450, 50), vec2(480, 495)] {
    if k == 1 {
      label = page.tab.bounding_box(css(".tempo"))
      expect label.x < 480 < label.x + label.width and label.y < 495 < label.y + label.height
    }

    page.catch_up()
    from = page.twin.drummer.at
    page.twin.obey(:touch(pixel / page.window))
    page.act(:tap(pixel / page.window), tab => tap_at(tab, F64(pixel.x), F64(pixel.y)))
    wait(700ms)
    expect page.shows_drummer() and (page.twin.drummer.at - from).length() > 20
    expect times_heard(:drum) == k + 1
  }

  expect page.tab.texts(css(".tempo")) == ["60 beats a minute"]
}

// Any panel that's added later is tried too.
test "a tap counts just where the town or the tempo's label shows, on either side of every edge"
    with Speakers = FakeSpeakers {} {
  set_time_limit(15m)
  device = each(Screen.all)
  tab = open_town(7, device.width, device.height, votes: 3000, has_touch: device.has_touch)
  wait(200ms)
  tab.press("space")  // The tempo's label shows from now on.
  wait(100ms)
  solid = css(".panel:not(.tempo)")
  for is_down in [false, true] {
    if is_down { tab.press_in("Drum down", "enter") }
    wait(100ms)
    panels = tab.bounding_boxes(solid)
    for k, panel in panels {
      for (across, down) in [(-1.0, 0.0), (1.0, 0.0), (0.0, -1.0), (0.0, 1.0)] {
        for outside in [3.0, -1.0] {
          // A finger that close to a button may be taken to mean it.
          if device.has_touch and outside < 0 and k == panels.size - 1 { continue }
          x = panel.x + panel.width / 2 + across * (panel.width / 2 + outside)
          y = panel.y + panel.height / 2 + down * (panel.height / 2 + outside)
          heard = times_heard(:drum)
          tap_at(tab, x, y, by_finger: device.has_touch)
          wait(100ms)
          expect times_heard(:drum) == heard + (if outside > 0 and not is_down { 1 } else { 0 })
          if not is_down { continue }
          expect tab.attribute("Drum down", "aria-pressed") == "{outside < 0}"
          if outside > 0 {
            tab.press_in("Drum down", "enter")
            wait(100ms)
          }
        }
      }
    }
  }
}
