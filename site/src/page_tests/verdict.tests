// The ghosts, the swearing-in and the verdict.
import shading { Vec2, abs, fract, random, sin, vec2 }
import test_tabs { becomes_true, css, wait }
import ../election/election { Election }
import ../helpers/looks { color_of, figure_of }
import ../helpers/screens { opening_gap, opening_screens }
import ../helpers/tabs { everything_fits, ghost_marks, open_town, pressed }
import ../helpers/visit { Visit, looks_like }
import ../news { Names }
import ../rules/camp { Camp }

with test_tabs

// Looks for eight scraps of confetti that are face on, of which half should be cream and half this
// color. A scrap isn't shaded, so only an exact match counts, and a sack behind it won't do.
fn scraps_seen(page: Visit, hex: Int) -> Int {
  time = page.twin.seconds()
  var colored = List<Vec2>(), cream = List<Vec2>()
  for k in reverse 0..400 {
    (x, y) = (random(2 * k), random(2 * k + 1))
    flutter = time * (2 + y * 3) + x * 90
    in_window = vec2(x + sin(flutter / 2) * 0.015, fract(y * 31 + time * (0.1 + y * 0.1)))
    if abs(sin(flutter * 2)) < 0.9 or (in_window - 0.5).max_abs_component() > 0.45 { continue }
    edit scraps = if fract(x * 77) < 0.7 { colored } else { cream }
    scraps.push(page.twin.camera.to_town(in_window))
  }

  colored[..4].count(at => looks_like(page.color_at(at), hex, slack: 2))
    + cream[..4].count(at => looks_like(page.color_at(at), 0xfff6e3, slack: 2))
}

test "a ghost is pale, hides no candidate, and is marked on the scoreboard" {
  set_time_limit(8m)
  var page = Visit(7, votes: 3000)
  wait(200ms)
  expect ghost_marks(page.tab) == []

  // The first beat finds each ghost just where their candidate is.
  page.act(:toggle(:keeping_time), tab => tab.click("Keep time"))
  page.draw()
  expect looks_like(page.color_on(:rhubarb, vec2(-1.5, -3.5)), color_of(:rhubarb))
  expect looks_like(page.color_on(:custard, vec2(-1.5, -3.5)), color_of(:custard))

  wait(40s)
  page.catch_up()
  page.zoom_in_on(figure_of(page.twin, :rhubarb, is_ghost: true).foot, 2)
  page.draw()
  expect looks_like(page.color_on(:rhubarb, vec2(-1.3, -4), is_ghost: true), 0xe08aa8)
  expect looks_like(page.color_on(:custard, vec2(-1.6, -3.5), is_ghost: true), 0xe0c890)

  var quiet = Election(7, votes: 3000)
  while quiet.crowd.now < page.twin.election.crowd.now { quiet.step() }
  percents = Camp.all.map(side => quiet.race.paces(side) / 560)
  expect percents[0] != percents[1] and page.tab.texts(css("output"))[0] != "{percents[0]}%"
  expect ghost_marks(page.tab)
    == Camp.all.map(side => some("{side.label} without you: {percents[Int(side)]}%"))
  for side in Camp.all {
    (bar, mark) = (
      page.tab.bounding_box(css(".{side.name} progress")),
      page.tab.bounding_box(css(".{side.name} .bar i")),
    )
    expect ((mark.x + mark.width / 2 - bar.x) / bar.width * 100 - F64(percents[Int(side)])).abs()
      < 0.2
  }
}

test "a race ends with confetti and the winner under the hat, and the next town begins afresh" {
  set_time_limit(15m)
  var page = Visit(7, votes: 3000)
  wait(200ms)
  page.act(:toggle(:napping), tab => tab.click("Drum down"))
  for _ in 0..6000 {
    if page.twin.ceremony.seconds < 7 { page.twin.advance(100) }
  }

  some(:won(side)) = page.twin.election.race.outcome() else panic("nobody won")
  wait(Duration.from_ms(page.twin.election.crowd.now))
  page.draw()
  expect page.tab.texts(css("output"))[Int(side)] == "100%"
  expect page.tab.texts(css("time")) == ["162.9 s"]
  expect page.tab.has_text(css(".crier"), "nothing but the honk")
  sack = page.twin.steps() + vec2(1.5, -3.8)
  expect looks_like(page.color_at(sack), color_of(side))
  expect scraps_seen(page, color_of(side)) == 8

  wait(11s)
  page.draw()
  expect looks_like(page.color_at(page.twin.steps() - vec2(0, 9)), 0x7a4fd0)

  wait(9s)
  expect page.tab.texts(css(".crier"))
    == ["You slept through it. Rhubarb won in 162.9 s, with you or without you."]
  expect page.tab.texts(css(".record")) == ["Swung 0 of 1"]

  // A tap that spans the end of the swearing-in leaves the drum down.
  page.tab.finger_down(css("canvas"), 20.0, 200.0)
  wait(12s)
  page.tab.finger_up()
  wait(100ms)
  expect page.tab.texts(css("h1")) == ["The {Names(8).town} Sack Race"]
  expect pressed(page.tab) == [false, true]
  page.tab.click("Next town")
  wait(300ms)
  expect page.tab.texts(css("h1")) == ["The {Names(9).town} Sack Race"]
  expect page.tab.texts(css("output")) == ["0%", "0%"]
  expect page.tab.texts(css(".footnote > *")) == ["Town 9", "Swung 0 of 1"]
  expect pressed(page.tab) == [false, true]
}

test "left alone, the crier sees town 7 through its race and swearing-in, and town 8 follows" {
  set_time_limit(15m)
  tab = open_town(7, 960, 600, votes: 3000)
  began = Clock.now()
  for (time, words) in [
    (25s, "The latest poll finds 214 on the floor, giggling."),
    (57s, "Rev. Percy Flan bounces past the Memorial Jelly, and promises a bigger one."),
    (145s, "Dr. Tabitha Crumble is crossing that bridge, having come to it."),
    (161s, "Dr. Tabitha Crumble can see the town hall, on the way up."),
    (180s, "It's a big job. They'll grow into it."),
    (185s, "Good heavens. The mayor can hop."),
  ] {
    wait(began + time - Clock.now())
    expect tab.texts(css(".crier")) == [words]
  }

  for (time, town) in [(200s, "Town 7"), (202s, "Town 8")] {
    wait(began + time - Clock.now())
    expect tab.texts(css(".town")) == [town]
  }
}

test "the page answers while the historians count, and then has room for the verdict and my record" {
  set_time_limit(15m)
  tab = open_town(4, 390, 760, votes: 3000)
  wait(200ms)
  tab.press("space")
  wait(500ms)
  tab.press("space")
  tab.click("Keep time")
  wait(215s)
  expect tab.texts(css(".crier")) == ["Did you swing it? The historians are still counting."]
  tab.click("Lullaby")
  wait(100ms)
  expect tab.attribute("Lullaby", "aria-pressed") == "true" and tab.count(css(".record")) == 0

  expect becomes_true(90s, () => tab.count(css(".record")) == 1)
  for (width, height) in [(960, 600), (390, 760)] {
    tab.resize(width, height)
    wait(3900ms)
    expect tab.texts(css(".crier"))
      == ["You swung it! Rhubarb won in 185.6 s. Without you, Custard would have won in 364.1 s."]
    expect tab.texts(css(".record")) == ["Swung 1 of 1"] and tab.count(css(".tempo")) == 1
    expect everything_fits(tab, width, height)
  }

  // No town has a longer name than the next. Its panels end where the opening view expects.
  expect becomes_true(6s, () => tab.texts(css("h1")) == ["The Chipping Quibbling Sack Race"])
  for screen in opening_screens {
    tab.resize(screen.width, screen.height)
    wait(100ms)
    expect tab.bounding_boxes(css(".top .panel"))
      .all(it => it.y + it.height < F64(screen.top + opening_gap))
  }
}
