// Drumming and walking, by taps, keys and buttons.
import math
import shading { Vec2, direction, vec2 }
import test_tabs { BrowserTab, css, wait }
import ../geometry { middle_of }
import ../helpers/looks { color_of, drum_blue }
import ../helpers/speakers { FakeSpeakers, times_heard }
import ../helpers/tabs { ghost_marks, open_town, pressed }
import ../helpers/visit { Visit, looks_like }
import ../rules/camp { Camp }
import ../sound { Speakers }

with test_tabs

fn hold_key(tab: BrowserTab, name: Str) {
  tab.key_down(name)
  wait(500ms)
  tab.key_up(name)
  wait(100ms)
}

// How many of 48 points on a circle have just this color.
fn ring_seen(page: Visit, center: Vec2, radius: F32, hex: Int) -> Int {
  points = List.filled_by(48, k => center + direction((F32(k) + 0.5) * math.tau / 48) * radius)
  points.count(point => looks_like(page.color_at(point), hex, slack: 3))
}

test "a tap beats the drum and walks the drummer there, and the keys do as much" {
  set_time_limit(4m)
  var page = Visit(1)
  page.zoom_in_on(page.twin.drummer.at, 4)
  page.tab.point_at(css("canvas"), 360.0, 200.0)
  page.act(:touch(vec2(0.75, 0.5)), tab => tab.pointer_down())
  page.act(:tap(vec2(0.75, 0.5)), tab => tab.pointer_up())
  wait(1s)
  page.act(:steer(vec2(0, 1)), tab => tab.key_down("down"))
  page.act(:steer(Vec2.zero()), tab => tab.key_up("down"))
  page.act(:beat, tab => tab.press("space"))
  expect page.shows_drummer()

  // Three tenths of a second after a beat, its ripple is 28 spots out.
  ripple = page.color_at(page.twin.drummer.at - vec2(27.8, 0))
  expect ripple.b > 190 and ripple.g > 180 and ripple.b > ripple.r
}

test "only the main button picks the drum up" {
  set_time_limit(4m)
  tab = open_town(1, 480, 400, votes: 3000)
  wait(200ms)
  for target in [css("canvas"), "Beat"] {
    tab.click("Drum down")
    tab.right_click(target)
    wait(200ms)
    expect tab.attribute("Drum down", "aria-pressed") == "true"
    tab.click(target)
    wait(200ms)
    expect tab.attribute("Drum down", "aria-pressed") == "false"
  }
}

test "walking by key picks the drum up and takes the view from Race, but isn't taking part" {
  set_time_limit(15m)
  tab = open_town(7, 960, 600, votes: 3000)
  wait(200ms)
  for button in ["Drum down", "Town"] { tab.click(button) }
  hold_key(tab, "d")
  expect pressed(tab) == [false, false] and tab.attribute("Town", "aria-pressed") == "true"

  tab.click("Race")
  hold_key(tab, "w")
  expect tab.attribute("You", "aria-pressed") == "true" and ghost_marks(tab) == []
  wait(188s)
  expect tab.texts(css(".crier"))
    == ["You slept through it. Rhubarb won in 162.9 s, with you or without you."]
}

test "a key that's pressed with Ctrl or Alt is left to the browser" {
  set_time_limit(4m)
  tab = open_town(7, 960, 600, votes: 3000)
  wait(200ms)
  for keys in ["ctrl+space", "alt+l", "ctrl+l", "ctrl+-"] {
    tab.press(keys)
    wait(200ms)
    expect tab.count(css(".tempo")) == 0 and ghost_marks(tab) == []
    expect tab.attribute("Lullaby", "aria-pressed") == "false"
    expect tab.attribute("Race", "aria-pressed") == "true"
  }
}

test "the drum's buttons keep time and put it down" {
  set_time_limit(16m)
  var page = Visit(1)
  page.zoom_in_on(page.twin.drummer.at, 5)
  page.act(:beat, tab => tab.click("Beat"))
  wait(500ms)
  page.act(:beat, tab => tab.click("Beat"))
  page.act(:toggle(:keeping_time), tab => tab.click("Keep time"))

  // Just after a beat, all who can hear it are in a cloud of flour.
  wait(2700ms)
  page.draw()
  beat = page.twin.election.drum.last else panic("there's no beat")
  expect (beat.period, page.twin.election.crowd.now - beat.time) == (600, 100)
  for offset in [vec2(-12, 0), vec2(12, 0), vec2(0, 10), vec2(-9, -10)] {
    expect page.color_at(page.twin.drummer.at + offset).b > 160
  }

  page.act(:toggle(:napping), tab => tab.click("Drum down"))
  expect page.shows_drummer(is_asleep: true)
  page.tab.click("Mute")
  expect page.tab.attribute("Mute", "aria-pressed") == "true"
  expect page.tab.attribute("Keep time", "aria-pressed") == "false"
}

test "Keep time picks up a drum that's never been played, and the hint follows both buttons" {
  set_time_limit(4m)
  tab = open_town(7, 960, 600, votes: 3000)
  wait(200ms)
  tab.click("Drum down")
  wait(200ms)
  expect tab.texts(css(".hint")) == ["You've gone back to bed. Tap the town to pick the drum up."]

  tab.click("Keep time")
  wait(200ms)
  expect pressed(tab) == [true, false] and ghost_marks(tab).size == 2
  expect tab.texts(css(".tempo")) == ["83 beats a minute"]
  expect tab.texts(css(".hint")) == ["You're holding your last tempo. Tap anywhere to march there."]

  tab.click("Keep time")
  wait(3200ms)
  expect tab.count(css(".tempo")) == 0
  expect tab.texts(css(".hint"))
    == ["Tap a beat on the town, or use Space and the arrows. Tap a goose, or press G, to shoo it."]
}

test "the button and the L key switch the lullaby, whose beats sound softer"
    with Speakers = FakeSpeakers {} {
  set_time_limit(4m)
  tab = open_town(7, 390, 760, votes: 3000)  // A low window has no hint.
  wait(200ms)
  tab.click("Lullaby")
  wait(200ms)
  expect tab.attribute("Lullaby", "aria-pressed") == "true"
  expect tab.has_text(css(".hint"), "to hold them back")

  tab.press("space")
  tab.press("l")
  wait(200ms)
  expect tab.attribute("Lullaby", "aria-pressed") == "false"
  expect tab.has_text(css(".hint"), "Tap a beat on the town")
  expect times_heard(:drum) == 0
  expect times_heard(:soft_drum) == 1
}

test "beats 1,200 ms apart show 60 a minute when they're soft, and 100 when they're loud" {
  set_time_limit(4m)
  is_soft = each(true, false)
  tab = open_town(7, 480, 400, votes: 3000)
  wait(200ms)
  if is_soft { tab.press("l") }
  expect tab.count(css(".tempo")) == 0
  for _ in 0..2 {
    tab.press("space")
    wait(1200ms)
  }

  wait(1600ms)
  expect tab.texts(css(".tempo"))
    == [if is_soft { "60 beats a minute" } else { "100 beats a minute" }]
  wait(300ms)
  expect tab.count(css(".tempo")) == 0
}

test "with the lullaby on, rings show its reach and where each candidate's thumps are counted" {
  set_time_limit(8m)
  var page = Visit(7, votes: 3000)
  page.zoom_in_on(page.twin.drummer.at.mix(page.twin.election.whereabouts(:rhubarb), 0.5), 4)
  for is_soft in [true, false] {
    page.act(:toggle_lullaby, tab => tab.click("Lullaby"))
    page.draw()
    expect (ring_seen(page, page.twin.drummer.at, 8, drum_blue) > 5) == is_soft
    for side in Camp.all {
      center = middle_of(page.twin.election.candidate(side))
      expect (ring_seen(page, center, 12, color_of(side)) > 8) == is_soft
    }
  }
}
