import math
import shading { Vec2, abs, direction, fract, random, sin, vec2 }
import test_tabs { BrowserTab, becomes_true, css, open_tab, role, wait }
import ./cast/figure { Kind }
import ./controls
import ./election/election { Election }
import ./election/geese
import ./geometry { box, middle_of }
import ./helpers/screens { screens, windows }
import ./helpers/speakers { FakeSpeakers, beats_heard, honks_heard, noises_heard }
import ./helpers/tabs { ghost_marks, open_town, pressed, tap_at }
import ./helpers/visit { Visit, looks_like, shows_drummer }
import ./news { Names }
import ./rules/camp { Camp }
import ./rules/spot { Spot }
import ./rules/voter { Voter }
import ./sound { Speakers }
import ./town/buildings
import ./town/plan
import ./world { Noise, World }

with test_tabs

// How many voters are within five spots, and how many of those have landed in this span of time.
fn landings(world: World, at: Spot, newest: Int, oldest: Int) -> (Int, Int) {
  everyone = world.election.crowd
  ages = everyone.voters.filter(it => it.from.is_within(5, at)).map(it => everyone.now - it.since)
  (ages.size, ages.count(age => newest <= age <= oldest))
}

fn first_spot(matches: fn(Spot) -> Bool) -> Spot {
  spots = List.filled_by(400, k => Spot { x: 60 + k % 20 * 2, y: 55 + k / 20 * 2 })
  spots.first_where(matches) else panic("no spot in the square will do")
}

// Twelve points in a line, closer together than voters are.
fn sweep(middle: Vec2) -> List<Vec2> {
  List.filled_by(12, k => middle + vec2(0.45, 0.2) * F32(k - 6))
}

test "the town has cobbles, a river and houses" {
  set_time_limit(16m)
  var page = Visit(1)
  town = copy page.twin.election.town
  page.draw()
  expect looks_like(page.color_at(town.plan.route(0.56, aside: 12)), 0x352f55)
  expect looks_like(page.color_at(vec2(town.plan.river.x_at(185), 185)), 0x2274b5)

  house = town.buildings
      .filter(it => it.kind == :house)
      .min_by(it => (it.foot - plan.size / 2).length())
    else panic("no house")
  page.zoom_in_on(house.foot, 7)
  page.draw()
  window = house.foot + vec2(house.half_width * 0.55 + 0.35, -1.35)
  expect looks_like(page.color_at(window), 0x33457a)
}

test "away from the crowd, there's a bridge and a finishing line to see" {
  set_time_limit(4m)
  var page = Visit(1, votes: 3000)
  town = copy page.twin.election.town
  page.zoom_in_on(town.plan.route(0.96), 3)
  page.draw()
  crossing = List.filled_by(100, k => town.plan.route(0.88 + F32(k) / 1000))
  bridge = crossing.first_where(at => town.plan.river.distance(at) < -5) else panic("no bridge")
  expect looks_like(page.color_at(bridge), 0x6b4a48)
  expect sweep(town.plan.route(0, aside: 1.2)).any(at => looks_like(page.color_at(at), 0xfff6e3))
}

test "a tree stands on its trunk" {
  set_time_limit(4m)
  var page = Visit(1, votes: 3000)
  built = copy page.twin.election.town.buildings

  // A trunk shows only if nothing stands in front of it.
  trees = built.filter(
    it => it.kind == :tree and not built.any(other => {
      gap = other.foot - it.foot
      gap.x.abs() < other.half_width + 1.5 and 0 < gap.y < other.height + 1.5
    })
  )

  tree = trees.min_by(it => (it.foot - plan.size / 2).length()) else panic("no tree")
  page.zoom_in_on(tree.foot, 7)
  page.draw()
  expect looks_like(page.color_at(tree.foot - vec2(0, 0.6)), 0x54404a)
}

// The leading characters are drawn over everything else.
fn is_clear_of_cast(world: World, point: Vec2, margin: F32 = 0) -> Bool {
  world.figures()
    .all(it => box(point, it.foot - vec2(0, 6) * it.scale, vec2(6, 8) * it.scale) > margin)
}

// Where the middle of a hopping voter's sack is drawn.
fn sack_of(person: Voter, now: Int) -> Vec2 {
  flight = max(F32(now - person.since) / F32(person.until - person.since) - 0.2, 0) / 0.8
  middle_of(person.from).mix(middle_of(person.at), flight)
    - vec2(0, 0.45 + 5 * flight * (1 - flight))
}

test "a voter is drawn in their camp's color, at their place in the hop" {
  set_time_limit(4m)
  var page = Visit(1, votes: 3000)
  page.zoom_in_on(page.twin.election.whereabouts(:custard) + vec2(12, 0), 6)
  wait(5s)
  page.draw()
  everyone = page.twin.election.crowd
  sacks = everyone.voters.map(it => sack_of(it, everyone.now))
  for side in Camp.all {
    // Of those with nobody in the way, the one who's farthest ahead is clear of the flour too.
    in_midair = everyone.voters.filter(
      it => it.camp == side
        and it.posture == :hopping
        and everyone.now - it.since > 300
        and 0.1 < page.twin.camera.to_window(middle_of(it.at)).y < 0.9
        and is_clear_of_cast(page.twin, sack_of(it, everyone.now))
        and sacks.count(other => (other - sack_of(it, everyone.now)).length() < 1.5) == 1
    )
    person = in_midair.max_by(it => it.at.x + it.from.x) else panic("nobody is in the air")
    expect looks_like(page.color_at(sack_of(person, everyone.now)), [0xe03070, 0xeab024][Int(side)])
  }
}

test "the town hall and every monument stand where they should" {
  set_time_limit(16m)
  var page = Visit(1)
  town = copy page.twin.election.town
  page.act(:watch(:town), tab => tab.click("Town"))
  wait(12s)  // At first, the candidates are in front of one.
  page.draw()
  expect looks_like(page.color_at(buildings.town_hall_steps(town.plan) - vec2(1, 41)), 0x4fc4b0)
  for monument in town.monuments {
    (offset, color) = match monument.kind {
      :cheese => (vec2(7.5, 0), 0xf7e08c)
      :teapot => (vec2(0, -9.5), 0x3d6fd6)
      :jelly => (vec2(0, 0), 0x58cc70)
      :duck => (vec2(-2, -10), 0xf7e08c)
      :cat => (vec2(6, 1), 0x9c9fc2)
      :cake => (vec2(0, 3.8), 0xb9a0f5)
    }

    expect looks_like(page.color_at(monument.at + offset), color)
  }
}

test "flour hangs where people have just landed together, and elsewhere both camps show" {
  set_time_limit(4m)
  var page = Visit(1)
  page.zoom_in_on(vec2(80, 75), 6)
  wait(4s)
  page.draw()
  thump = first_spot(at => landings(page.twin, at, 40, 140).1 > 36)
  flour = page.color_at(middle_of(thump))
  expect flour.r > 210 and flour.g > 165 and flour.b > 140

  lull = first_spot(at => landings(page.twin, at, 0, 300) is (50..=99, 0))
  colors = sweep(middle_of(lull)).map(point => page.color_at(point))
  expect colors.any(color => looks_like(color, 0xe03070))
  expect colors.any(color => looks_like(color, 0xeab024))
}

// Nearly everyone within five spots has just landed.
fn is_in_band(world: World, at: Spot) -> Bool {
  (near, landed) = landings(world, at, 0, 220)
  near > 30 and landed * 10 > near * 8
}

test "with no drum, bands of flour are rolling through the town after 40 seconds" {
  set_time_limit(10m)
  var page = Visit(7)
  page.act(:watch(:town), tab => tab.click("Town"))
  wait(39700ms)
  page.draw()
  spots = List.filled_by(2000, k => Spot { x: 30 + k % 50 * 10, y: 20 + k / 50 * 8 })
  bands = spots.filter(at => is_in_band(page.twin, at))
  expect bands.size > 40
  expect bands.count(at => page.color_at(middle_of(at)).b > 150) > bands.size * 9 / 10

  // Half a hop later, the flour has left those places for others.
  wait(200ms)
  page.draw()
  expect bands.count(at => page.color_at(middle_of(at)).b > 150) < bands.size / 4
  expect spots.count(at => is_in_band(page.twin, at)) > 40
}

test "flour has the tint of the camp that puffed it" {
  set_time_limit(4m)
  var page = Visit(1)
  page.act(:watch(:town), tab => tab.click("Town"))
  wait(4s)
  page.draw()
  everyone = page.twin.election.crowd
  spots = List.filled_by(2000, k => Spot { x: 30 + k % 50 * 10, y: 20 + k / 50 * 8 })
  for side in Camp.all {
    purest = spots.max_by(
      at => everyone.thump(side, at).landed - 3 * everyone.thump(side.rival(), at).landed
    ) else panic("no spots")
    tint = page.color_at(middle_of(purest))
    expect tint.r > 230 and (tint.g - tint.b > 20) == (side == :custard)
  }
}

test "each candidate is drawn in their own color, as far on as they've been thumped" {
  set_time_limit(4m)
  var page = Visit(1)
  page.zoom_in_on(page.twin.election.whereabouts(:rhubarb), 4)
  wait(8s)
  page.draw()
  expect page.twin.election.race.paces(:rhubarb) > 600
  expect looks_like(page.color_on(:rhubarb, vec2(-1.3, -4)), 0xff3d7f)
  expect looks_like(page.color_on(:custard, vec2(-1.6, -3.5)), 0xffcf33)
}

// Town 7 runs clockwise, and town 2 the other way.
test "both candidates' faces and sacks can be seen on the starting line" {
  set_time_limit(8m)
  (width, height) = each((960, 600), (390, 760))
  var page = Visit(each(7, 2), votes: 3000, width, height)
  page.draw()
  expect Camp.all.all(side => page.twin.election.race.paces(side) < 50)  // That's half a spot.
  for (kind, head, skin, sack) in [
    (Kind.rhubarb, vec2(0, -8.4), 0xf6d3b8, 0xff3d7f),
    (Kind.custard, vec2(0, -7.4), 0xb18c74, 0xffcf33),
  ] {
    // A face is only a few pixels wide, and has eyes and more on it.
    face = List.filled_by(12, k => head + direction(F32(k) / 2) * 1.4)
    expect face.any(point => looks_like(page.color_on(kind, point), skin))
    expect looks_like(page.color_on(kind, vec2(-1.5, -3.5)), sack)
    expect not (face + [vec2(0, -13), vec2(0, 0)]).any(point => page.hides(kind, point))
  }
}

test "a tap beats the drum and walks the drummer there, and the keys do as much" {
  set_time_limit(4m)
  var page = Visit(1)
  page.zoom_in_on(page.twin.drummer.at, 4)
  page.tab.point_at(css("canvas"), 360.0, 200.0)
  page.act(:touch(vec2(0.75, 0.5)), tab => tab.pointer_down())
  page.act(:tap(vec2(0.75, 0.5)), tab => tab.pointer_up())
  wait(1s)
  page.act(:steer(vec2(0, 1)), tab => tab.key_down("down"))
  page.act(:steer(Vec2.zero()), tab => tab.key_up("down"))
  page.act(:beat, tab => tab.press("space"))
  page.draw()
  expect looks_like(page.color_on(:drummer, vec2(-3.4, -9.8)), 0x4df3ff)

  // Three tenths of a second after a beat, its ripple is 28 spots out.
  ripple = page.color_at(page.twin.drummer.at - vec2(27.8, 0))
  expect ripple.b > 190 and ripple.g > 180 and ripple.b > ripple.r
}

test "the drum's buttons keep time and put it down" {
  set_time_limit(16m)
  var page = Visit(1)
  page.zoom_in_on(page.twin.drummer.at, 5)
  page.act(:beat, tab => tab.click("Beat"))
  wait(500ms)
  page.act(:beat, tab => tab.click("Beat"))
  page.act(:toggle(:keeping_time), tab => tab.click("Keep time"))

  // Just after a beat, all who can hear it are in a cloud of flour.
  wait(2700ms)
  page.draw()
  beat = page.twin.election.drum.last else panic("there's no beat")
  expect (beat.period, page.twin.election.crowd.now - beat.time) == (600, 100)
  for offset in [vec2(-12, 0), vec2(12, 0), vec2(0, 10), vec2(-9, -10)] {
    expect page.color_at(page.twin.drummer.at + offset).b > 160
  }

  page.act(:toggle(:napping), tab => tab.click("Drum down"))
  page.draw()
  page.tab.click("Mute")
  expect page.tab.attribute("Mute", "aria-pressed") == "true"
  expect page.tab.attribute("Keep time", "aria-pressed") == "false"
  expect looks_like(page.color_on(:sleeper, vec2(-5.5, -0.8)), 0x4df3ff)
}

test "Keep time picks up a drum that's never been played, and the hint follows both buttons" {
  set_time_limit(4m)
  tab = open_town(7, 960, 600, votes: 3000)
  wait(200ms)
  tab.click("Drum down")
  wait(200ms)
  expect tab.texts(css(".hint")) == ["You've gone back to bed. Tap the town to pick the drum up."]

  tab.click("Keep time")
  wait(200ms)
  expect pressed(tab) == [true, false] and ghost_marks(tab).size == 2
  expect tab.texts(css(".tempo")) == ["83 beats a minute"]
  expect tab.texts(css(".hint")) == ["You're holding your last tempo. Tap anywhere to march there."]

  tab.click("Keep time")
  wait(3200ms)
  expect tab.count(css(".tempo")) == 0
  expect tab.texts(css(".hint"))
    == ["Tap a beat on the town, or use Space and the arrows. Tap a goose, or press G, to shoo it."]
}

test "only the main button picks the drum up" {
  set_time_limit(4m)
  tab = open_town(1, 480, 400, votes: 3000)
  wait(200ms)
  for target in [css("canvas"), "Beat"] {
    tab.click("Drum down")
    tab.right_click(target)
    wait(200ms)
    expect tab.attribute("Drum down", "aria-pressed") == "true"
    tab.click(target)
    wait(200ms)
    expect tab.attribute("Drum down", "aria-pressed") == "false"
  }
}

test "a goose leaves a heap of floury, giggling bodies" {
  set_time_limit(4m)
  var page = Visit(1)
  wake = geese.whereabouts(page.twin.election.town.plan, 0, 2.4)
  page.zoom_in_on(wake, 8)
  wait(2s)
  page.draw()
  expect looks_like(page.color_on(:goose, vec2(-0.8, -3.6)), 0xb4b3cf)

  // The fallen are paler than anyone who's still on their feet.
  fallen =
    page.twin.election.crowd.voters.filter(it => it.posture == :fallen and it.camp == :rhubarb)
  in_front = fallen
    .map(it => middle_of(it.at))
    .filter(at => is_clear_of_cast(page.twin, at - vec2(0, 1.2)))
    .sorted_by(at => ((at - wake - vec2(0, 3.5)).length() * 100).to_int_clamped())
  expect in_front[..8].any(at => looks_like(page.color_at(at - vec2(0, 1.2)), 0xf58f9c))
}

// The one voter in twenty who would laugh aloud.
fn is_loud(id: Int) -> Bool { fract(random(3 * id + 2) * 97) < 0.049 }

// How far a voter is through their hop or their fall, from 0 to 1.
fn progress(world: World, id: Int) -> F32 {
  person = world.election.crowd.voters[id]
  F32(world.election.crowd.now - person.since) / F32(person.until - person.since)
}

// Flour is cream too, so this looks for the letters' outlines as well as their strokes.
fn says_ha(page: Visit, id: Int) -> Bool {
  foot = middle_of(page.twin.election.crowd.voters[id].at)
    + (vec2(random(3 * id), random(3 * id + 1)) - 0.5) * 0.7
  middle = foot - vec2(0, 2.5 + 4 * progress(page.twin, id))
  wobble = direction(sin(page.twin.seconds() * 9 + random(3 * id + 2) * 50) * 0.25)
  (strokes, outlines) =
    ([vec2(-1.3, -0.6), vec2(-0.85, 0), vec2(0.8, -0.7)], [vec2(-1.58, 0), vec2(0.8, -1.08)])
  strokes.all(point => looks_like(page.color_at(middle + point.rotate(wobble)), 0xfff6e3))
    and outlines.all(point => looks_like(page.color_at(middle + point.rotate(wobble)), 0x221a38))
}

test "a HA floats up from someone who's fallen, and not from someone who's hopping" {
  set_time_limit(8m)
  var page = Visit(1)
  wait(2s)
  page.catch_up()
  loud = List.filled_by(40_000, id => id).filter(id => is_loud(id))
  earlier = copy page.twin.election.crowd.voters
  in_view = loud.filter(id => is_clear_of_cast(page.twin, middle_of(earlier[id].at), margin: 12))
  laugher = in_view.max_by(id => earlier[id].until) else panic("nobody is loud")
  expect earlier[laugher].posture == :fallen

  page.zoom_in_on(middle_of(earlier[laugher].at) - vec2(0, 4), 10)
  page.draw()
  expect says_ha(page, laugher)
  wait(1s)
  page.draw()
  expect says_ha(page, laugher)

  voters = page.twin.election.crowd.voters
  bystander = loud.first_where(
    id => voters[id].posture == :hopping
      and voters[id].at.is_within(7, voters[laugher].at)
      and 0.1 < progress(page.twin, id) < 0.85
  ) else panic("nobody is hopping nearby")
  expect not says_ha(page, bystander)
}

test "the scoreboard and the crier follow the race" {
  set_time_limit(4m)
  var page = Visit(1)
  wait(1s)
  expect page.tab.texts(css("h1")) == ["The Nether Deadlock Sack Race"]
  expect page.tab.has_text(css(".crier"), "20,000 votes each, and you slept through it")
  wait(8s)
  expect page.tab.texts(css(".runner span"))
    == ["Rhubarb Aunt Agatha Tart", "Custard Uncle Monty Dollop"]
  expect page.tab.has_text(css(".crier"), "Neither candidate can hop")

  // A tie would hide a mix-up between the two.
  expect becomes_true(
    60s,
    () => page.tab.texts(css("output")) is [first, second] and first != second,
  )
  page.catch_up()
  expect page.tab.texts(css("output"))
    == Camp.all.map(side => "{page.twin.election.race.paces(side) / 560}%")
}

test "left alone, the crier sees town 7 through its race and swearing-in, and town 8 follows" {
  set_time_limit(15m)
  tab = open_town(7, 960, 600, votes: 3000)
  began = Clock.now()
  for (time, words) in [
    (25s, "The latest poll finds 214 on the floor, giggling."),
    (57s, "Rev. Percy Flan bounces past the Memorial Jelly, and promises a bigger one."),
    (145s, "Dr. Tabitha Crumble is crossing that bridge, having come to it."),
    (161s, "Dr. Tabitha Crumble can see the town hall, on the way up."),
    (180s, "It's a big job. They'll grow into it."),
    (185s, "Good heavens. The mayor can hop."),
  ] {
    wait(began + time - Clock.now())
    expect tab.texts(css(".crier")) == [words]
  }

  for (time, town) in [(200s, "Town 7"), (202s, "Town 8")] {
    wait(began + time - Clock.now())
    expect tab.texts(css(".town")) == [town]
  }
}

// Looks for eight scraps of confetti that are face on, of which half should be cream and half this
// color. A scrap isn't shaded, so only an exact match counts, and a sack behind it won't do.
fn scraps_seen(page: Visit, hex: Int) -> Int {
  time = page.twin.seconds()
  var colored = List<Vec2>(), cream = List<Vec2>()
  for k in reverse 0..400 {
    (x, y) = (random(2 * k), random(2 * k + 1))
    flutter = time * (2 + y * 3) + x * 90
    in_window = vec2(x + sin(flutter / 2) * 0.015, fract(y * 31 + time * (0.1 + y * 0.1)))
    if abs(sin(flutter * 2)) < 0.9 or (in_window - 0.5).max_abs_component() > 0.45 { continue }
    edit scraps = if fract(x * 77) < 0.7 { colored } else { cream }
    scraps.push(page.twin.camera.to_town(in_window))
  }

  colored[..4].count(at => looks_like(page.color_at(at), hex, slack: 2))
    + cream[..4].count(at => looks_like(page.color_at(at), 0xfff6e3, slack: 2))
}

test "a race ends with confetti and the winner under the hat, and the next town begins afresh" {
  set_time_limit(15m)
  var page = Visit(7, votes: 3000)
  wait(200ms)
  page.act(:toggle(:napping), tab => tab.click("Drum down"))
  for _ in 0..6000 {
    if page.twin.ceremony.seconds < 7 { page.twin.advance(100) }
  }

  some(:won(side)) = page.twin.election.race.outcome() else panic("nobody won")
  wait(Duration.from_ms(page.twin.election.crowd.now))
  page.draw()
  expect page.tab.texts(css("output"))[Int(side)] == "100%"
  expect page.tab.texts(css("time")) == ["162.9 s"]
  expect page.tab.has_text(css(".crier"), "nothing but the honk")
  sack = page.twin.steps() + vec2(1.5, -3.8)
  expect looks_like(page.color_at(sack), [0xff3d7f, 0xffcf33][Int(side)])
  expect scraps_seen(page, [0xff3d7f, 0xffcf33][Int(side)]) == 8

  wait(11s)
  page.draw()
  expect looks_like(page.color_at(page.twin.steps() - vec2(0, 9)), 0x7a4fd0)

  wait(9s)
  expect page.tab.texts(css(".crier"))
    == ["You slept through it. Rhubarb won in 162.9 s, with you or without you."]
  expect page.tab.texts(css(".record")) == ["Swung 0 of 1"]

  // A tap that spans the end of the swearing-in leaves the drum down.
  page.tab.finger_down(css("canvas"), 20.0, 200.0)
  wait(12s)
  page.tab.finger_up()
  wait(100ms)
  expect page.tab.texts(css("h1")) == ["The {Names(8).town} Sack Race"]
  expect pressed(page.tab) == [false, true]
  page.tab.click("Next town")
  wait(300ms)
  expect page.tab.texts(css("h1")) == ["The {Names(9).town} Sack Race"]
  expect page.tab.texts(css("output")) == ["0%", "0%"]
  expect page.tab.texts(css(".footnote > *")) == ["Town 9", "Swung 0 of 1"]
  expect pressed(page.tab) == [false, true]
}

test "the camera follows the race until it's told otherwise" {
  set_time_limit(4m)
  var page = Visit(1)
  wait(8s)
  page.catch_up()
  expect page.twin.camera.view().size.y < 200
  for side in Camp.all {
    expect (page.twin.camera.to_window(page.twin.election.whereabouts(side)) - 0.5).length() < 0.3
  }

  expect page.tab.attribute("Race", "aria-pressed") == "true"
  page.zoom_in_on(vec2(300, 100), 1)
  expect page.tab.attribute("Race", "aria-pressed") == "false"
  page.act(:watch(:town), tab => tab.click("Town"))
  expect page.tab.attribute("Town", "aria-pressed") == "true"
}

// Both candidates are drawn where the twin has them, and nothing hides their heads or their feet.
fn shows_both_candidates(edit page: Visit) -> Bool {
  page.draw()
  [(Kind.rhubarb, 0xff3d7f), (Kind.custard, 0xffcf33)].all(
    ((kind, sack)) => looks_like(page.color_on(kind, vec2(-1.5, -3.5)), sack)
      and not [vec2(0, -13), vec2(0, 0)].any(point => page.hides(kind, point))
  )
}

test "on a phone, a leader who's far ahead is still in sight" {
  set_time_limit(10m)
  var page = Visit(18, votes: 3000, width: 390, height: 760, has_touch: true)
  wait(84800ms)
  expect shows_both_candidates(edit page)
}

test "on a phone that's on its side, both candidates are in sight" {
  set_time_limit(10m)
  var page = Visit(7, votes: 3000, width: 760, height: 390, has_touch: true)
  wait(70s)
  expect shows_both_candidates(edit page)
  expect page.tab.texts(css("output")) == ["38%", "31%"]
}

test "the tempo's label fits in the room that the Race view leaves for it" {
  set_time_limit(4m)
  tab = open_town(7, 760, 390, votes: 3000, has_touch: each(true, false))
  wait(200ms)
  tab.press("space")
  wait(200ms)
  expect tab.bounding_box(css(".controls")).y - tab.bounding_box(css(".tempo")).y
    <= controls.tempo_room
}

test "the keyboard zooms in and out, as the wheel does" {
  set_time_limit(4m)
  var page = Visit(1, votes: 3000)
  page.act(:watch(:you), tab => tab.press_in("You", "enter"))
  wait(3s)
  for (name, scale) in [("+", F32(1.25)), ("=", 1.25), ("+", 1.25), ("-", 0.8), ("+", 1.25)] {
    page.act(:look(vec2(0.5, 0.5), Vec2.zero(), scale), tab => tab.press(name))
  }

  page.draw()
  expect looks_like(page.color_on(:drummer, vec2(-3.4, -9.8)), 0x4df3ff)
}

test "a key that's pressed with Ctrl or Alt is left to the browser" {
  set_time_limit(4m)
  tab = open_town(7, 960, 600, votes: 3000)
  wait(200ms)
  for keys in ["ctrl+space", "alt+l", "ctrl+l", "ctrl+-"] {
    tab.press(keys)
    wait(200ms)
    expect tab.count(css(".tempo")) == 0 and ghost_marks(tab) == []
    expect tab.attribute("Lullaby", "aria-pressed") == "false"
    expect tab.attribute("Race", "aria-pressed") == "true"
  }
}

fn hold_key(tab: BrowserTab, name: Str) {
  tab.key_down(name)
  wait(500ms)
  tab.key_up(name)
  wait(100ms)
}

test "walking by key picks the drum up and takes the view from Race, but isn't taking part" {
  set_time_limit(15m)
  tab = open_town(7, 960, 600, votes: 3000)
  wait(200ms)
  for button in ["Drum down", "Town"] { tab.click(button) }
  hold_key(tab, "d")
  expect pressed(tab) == [false, false] and tab.attribute("Town", "aria-pressed") == "true"

  tab.click("Race")
  hold_key(tab, "w")
  expect tab.attribute("You", "aria-pressed") == "true" and ghost_marks(tab) == []
  wait(188s)
  expect tab.texts(css(".crier"))
    == ["You slept through it. Rhubarb won in 162.9 s, with you or without you."]
}

test "a key that's still held walks the drummer in the next town too" {
  set_time_limit(4m)
  tab = open_town(1, 480, 400, votes: 3000)
  wait(200ms)
  tab.key_down("left")
  tab.click(role(:button, "Next town"))
  wait(300ms)
  expect tab.texts(css("h1")) == ["The {Names(2).town} Sack Race"]
  expect tab.attribute("You", "aria-pressed") == "true"  // The camera follows whoever is steered.

  tab.key_up("left")
  tab.click(role(:button, "Next town"))
  wait(300ms)
  expect tab.attribute("Race", "aria-pressed") == "true"
}

test "the race carries on where it was once a lost GPU is back" {
  set_time_limit(4m)
  var page = Visit(1)
  wait(1s)
  page.tab.lose_gpu(missing_for: 3s)
  wait(4200ms)
  page.draw()
  expect 1.1 < page.twin.seconds() < 2
  expect looks_like(page.color_at(page.twin.election.town.plan.route(0.54, aside: 12)), 0x352f55)
}

test "a beat is heard, unless the page is muted" with Speakers = FakeSpeakers {} {
  set_time_limit(4m)
  tab = open_town(1, 480, 400, votes: 3000)
  wait(200ms)
  for heard in [1, 1, 2] {
    tab.press("space")
    wait(200ms)
    expect beats_heard() == heard
    tab.click(role(:button, "Mute"))
  }
}

type Way = space | click_town | click_beat | click_keep_time | enter_beat | enter_keep_time

test "the first beat is heard, however it's played" with Speakers = FakeSpeakers {} {
  set_time_limit(4m)
  way = each(Way.all)
  Speakers.is_slow = each(false, true)
  tab = open_town(1, 480, 400, votes: 3000)
  wait(200ms)
  match way {
    :space => tab.key_down("space")
    :click_town | :click_beat => {
      tab.hover(if way == :click_town { css("canvas") } else { "Beat" })
      tab.pointer_down()
    }
    :click_keep_time => tab.click("Keep time")
    :enter_beat => tab.press_in("Beat", "enter")
    :enter_keep_time => tab.press_in("Keep time", "enter")
  }

  wait(200ms)
  expect beats_heard() == (if Speakers.is_slow { 0 } else { 1 })
  Speakers.is_slow = false
  wait(100ms)
  expect beats_heard() == 1
}

test "a finger's first tap is heard as it's lifted, and the next at the touch"
    with Speakers = FakeSpeakers { is_allowed: false } {
  set_time_limit(4m)
  (target, held) = (each(css("canvas"), "Beat"), each(200ms, 1500ms))
  tab = open_town(7, 390, 760, votes: 3000, has_touch: true)
  wait(200ms)
  for earlier in [0, 1] {
    tab.finger_down(target, 30.0, if target == "Beat" { 20.0 } else { 400.0 })
    wait(held)
    expect beats_heard() == earlier * 2
    Speakers.is_allowed = true
    tab.finger_up()
    wait(100ms)
    expect beats_heard() == earlier + 1
  }
}

// What else happens before a finger is lifted.
type Meanwhile = nothing | lullaby_key | lullaby_button | mute | drag | pinch | phone_call | recount

test "a touch that the browser won't let sound is heard once if it's a tap, and otherwise never"
    with Speakers = FakeSpeakers {} {
  set_time_limit(10m)
  (target, held) = (each(css("canvas"), "Beat"), each(100ms, 2s))
  y = if target == "Beat" { 20.0 } else { 400.0 }
  tab = open_town(7, 390, 760, votes: 200, has_touch: true)
  wait(200ms)
  for meanwhile in Meanwhile.all {
    if target == "Beat" and meanwhile is :drag | :pinch { continue }
    is_soft = tab.attribute("Lullaby", "aria-pressed") == "true"
    before = noises_heard().size
    (Speakers.is_allowed, Speakers.is_asked) = (false, false)
    tab.finger_down(target, 30.0, y)
    wait(held)
    match meanwhile {
      :nothing => {}
      :lullaby_key => tab.press("l")
      :lullaby_button => tab.click("Lullaby")
      :mute => tab.click(role(:button, "Mute"))
      :drag => tab.finger_move(target, 200.0, y)
      :pinch => tab.finger_down(target, 200.0, y, finger: 2)
      :phone_call => tab.cancel_touch()
      :recount => tab.click("Recount")
    }

    wait(held)
    Speakers.is_allowed = true
    if meanwhile == :pinch { tab.finger_up(finger: 2) }
    if meanwhile != :phone_call { tab.finger_up() }
    wait(100ms)
    owed: List<Noise> = if meanwhile is :nothing | :lullaby_key | :lullaby_button {
      [if is_soft { :soft_drum } else { :drum }]
    } else {
      []
    }

    expect noises_heard()[before..].filter(noise => noise is not :bounce(_)) == owed

    // Nor does it come out at the next press.
    tab.click(role(:button, if meanwhile == :mute { "Mute" } else { "Race" }))
    wait(200ms)
    expect noises_heard()[before..].filter(noise => noise is not :bounce(_)) == owed
  }
}

test "sounds that the browser holds back are never heard, and new ones are"
    with Speakers = FakeSpeakers { is_allowed: false } {
  set_time_limit(8m)
  var page = Visit(7, votes: 3000)
  page.tab.fire_event(css("main"), "pointerup")  // The button was pressed before the page loaded.
  wait(30s)
  page.catch_up()
  expect page.twin.take_noises().size > 90

  Speakers.is_allowed = true
  page.act(:beat, tab => tab.click(css("canvas")))
  wait(3s)
  page.catch_up()
  expect noises_heard().size > 5 and noises_heard() == page.twin.take_noises()
}

test "beats aren't saved up while the GPU is away" with Speakers = FakeSpeakers {} {
  set_time_limit(4m)
  tab = open_town(1, 480, 400, votes: 3000)
  wait(200ms)
  tab.lose_gpu(missing_for: 3s)
  wait(200ms)
  tab.press("space")
  tab.click("Beat")
  tab.click(css("canvas"))
  wait(5s)
  expect beats_heard() == 0
  tab.press("space")
  wait(200ms)
  expect beats_heard() == 1
}

fn click_on(tab: BrowserTab, selector: Str) {
  panel = tab.bounding_box(css(selector))
  tap_at(tab, panel.x + panel.width / 2, panel.y + panel.height / 2)
}

test "I can click the scoreboard and the crier, and still have slept through it"
    with Speakers = FakeSpeakers {} {
  set_time_limit(15m)
  var page = Visit(7, votes: 3000, width: 960, height: 600)
  wait(10s)
  for panel in [".scoreboard", ".crier"] {
    click_on(page.tab, panel)
    wait(2s)
    expect beats_heard() == 0 and page.tab.count(css(".tempo")) == 0
  }

  expect ghost_marks(page.tab) == [] and shows_drummer(edit page)
  wait(175s)
  expect page.tab.texts(css(".crier"))
    == ["You slept through it. Rhubarb won in 162.9 s, with you or without you."]
}

test "a click on the scoreboard or the crier leaves the drum down" {
  set_time_limit(4m)
  tab = open_town(7, 960, 600, votes: 3000)
  wait(200ms)
  tab.click("Drum down")
  for panel in [".scoreboard", ".crier"] {
    click_on(tab, panel)
    wait(200ms)
    expect pressed(tab) == [false, true]
  }
}

test "a click between the scoreboard and the crier is a beat and a walk, and so is one on the tempo"
    with Speakers = FakeSpeakers {} {
  set_time_limit(8m)
  var page = Visit(7, votes: 3000, width: 960, height: 600)
  wait(10s)
  for k, pixel in [vec2(450, 50), vec2(480, 495)] {
    if k == 1 {
      label = page.tab.bounding_box(css(".tempo"))
      expect label.x < 480 < label.x + label.width and label.y < 495 < label.y + label.height
    }

    page.catch_up()
    from = page.twin.drummer.at
    page.twin.obey(:touch(pixel / page.window))
    page.act(:tap(pixel / page.window), tab => tap_at(tab, F64(pixel.x), F64(pixel.y)))
    wait(700ms)
    expect shows_drummer(edit page) and (page.twin.drummer.at - from).length() > 20
    expect beats_heard() == k + 1
  }

  expect page.tab.texts(css(".tempo")) == ["60 beats a minute"]
}

// Any panel that's added later is tried too.
test "a tap counts just where the town or the tempo's label shows, on either side of every edge"
    with Speakers = FakeSpeakers {} {
  set_time_limit(15m)
  device = each(screens)
  (width, height) = (device.window.x.to_int_clamped(), device.window.y.to_int_clamped())
  tab = open_town(7, width, height, votes: 200, has_touch: device.has_touch)
  wait(200ms)
  tab.press("space")  // The tempo's label shows from now on.
  wait(100ms)
  solid = css(".panel:not(.tempo)")
  for is_down in [false, true] {
    if is_down { tab.press_in("Drum down", "enter") }
    wait(100ms)
    panels = tab.bounding_boxes(solid)
    for k, panel in panels {
      for (across, down) in [(-1.0, 0.0), (1.0, 0.0), (0.0, -1.0), (0.0, 1.0)] {
        for outside in [3.0, -1.0] {
          // A finger that close to a button may be taken to mean it.
          if device.has_touch and outside < 0 and k == panels.size - 1 { continue }
          x = panel.x + panel.width / 2 + across * (panel.width / 2 + outside)
          y = panel.y + panel.height / 2 + down * (panel.height / 2 + outside)
          heard = beats_heard()
          tap_at(tab, x, y, by_finger: device.has_touch)
          wait(100ms)
          expect beats_heard() == heard + (if outside > 0 and not is_down { 1 } else { 0 })
          if not is_down { continue }
          expect tab.attribute("Drum down", "aria-pressed") == "{outside < 0}"
          if outside > 0 {
            tab.press_in("Drum down", "enter")
            wait(100ms)
          }
        }
      }
    }
  }
}

test "a drag, a pinch or the wheel still moves the view from over the scoreboard" {
  set_time_limit(4m)
  tab = open_town(7, 390, 760, votes: 200)
  wait(200ms)
  body = css("body")
  match each(0..3) {
    0 => {
      tab.finger_down(body, 100.0, 60.0)
      tab.finger_move(body, 100.0, 300.0)
    }
    1 => {
      tab.finger_down(body, 100.0, 60.0)
      tab.finger_down(body, 200.0, 60.0, finger: 2)
      tab.finger_move(body, 300.0, 60.0, finger: 2)
    }
    else => tab.scroll_by(css(".scoreboard"), 0.0, -100.0)
  }

  wait(100ms)
  expect tab.attribute("Race", "aria-pressed") == "false"
}

test "G sends a goose flapping up over its shadow, with one honk" with Speakers = FakeSpeakers {} {
  set_time_limit(8m)
  var page = Visit(7, votes: 3000)
  wait(200ms)
  page.act(:shoo, tab => tab.press("g"))
  expect honks_heard() == 0

  page.act(:steer(vec2(-1, 0)), tab => tab.key_down("left"))
  wait(4s)
  page.act(:steer(vec2(-1, 1)), tab => tab.key_down("down"))
  page.act(:steer(vec2(0, 1)), tab => tab.key_up("left"))
  wait(2900ms)
  page.act(:steer(Vec2.zero()), tab => tab.key_up("down"))
  page.zoom_in_on(middle_of(page.twin.election.goose(0)) - vec2(0, 6), 4)
  heard = beats_heard()  // The drag began with one.
  page.act(:shoo, tab => tab.key_down("g"))
  wait(1s)
  page.draw()
  expect honks_heard() == 1 and beats_heard() == heard
  bird = page.twin.figures().first_where(it => it.kind == :goose) else panic("no goose")
  expect bird.lift >= 8 and looks_like(page.color_on(:goose, vec2(2.2, -6.5)), 0xfff6e3)
  expect looks_like(page.color_at(bird.foot), 0x221a38, slack: 16)
  wing = vec2(0.2, -4.2) + vec2(-5.5, 0).rotate(direction(bird.wings * 1.1))
  expect looks_like(page.color_on(:goose, wing), 0xb4b3cf)

  // A key that's held doesn't shoo it again.
  wait(9s)
  page.tab.key_repeat("g")
  page.draw()
  expect honks_heard() == 1 and looks_like(page.color_on(:goose, vec2(-0.8, -3.6)), 0xb4b3cf)
}

test "a tap on a goose's body shoos it from near or far, and a pinch doesn't"
    with Speakers = FakeSpeakers {} {
  set_time_limit(8m)
  ((width, height), is_close) = (each((960, 600), (390, 760)), each(false, true))
  var page = Visit(7, votes: 3000, width, height)
  (canvas, belly) = (css("canvas"), vec2(-0.4, -3.8))
  page.act(:watch(:town), tab => tab.click("Town"))
  wait(4s)
  if is_close {
    page.catch_up()
    page.zoom_in_on(middle_of(page.twin.election.goose(0)) - vec2(0, 3), 12)
    expect min(page.twin.camera.view().size.x, page.twin.camera.view().size.y) == 22
  }

  page.catch_up()
  heard = beats_heard()
  var at = page.pixel_on(:goose, belly)
  for finger in [1, 2] {
    page.tab.finger_down(canvas, F64(at.x), F64(at.y), finger: finger)
  }

  for finger in [2, 1] { page.tab.finger_up(finger: finger) }
  wait(100ms)
  expect honks_heard() == 0

  page.catch_up()
  at = page.pixel_on(:goose, belly)
  page.act(:touch(at / page.window), tab => tab.finger_down(canvas, F64(at.x), F64(at.y)))
  page.act(:tap(at / page.window), tab => tab.finger_up())
  expect honks_heard() == 1 and beats_heard() == heard and page.tab.count(css(".tempo")) == 0
  expect page.tab.attribute("Town", "aria-pressed") == "{not is_close}"
}

test "a drag that begins on a goose moves the view, and leaves it on the ground"
    with Speakers = FakeSpeakers {} {
  set_time_limit(8m)
  var page = Visit(7, votes: 3000, width: 960, height: 600)
  page.act(:watch(:town), tab => tab.click("Town"))
  wait(4s)
  page.catch_up()
  at = page.pixel_on(:goose, vec2(-0.4, -3.8))
  page.tab.point_at(css("canvas"), F64(at.x), F64(at.y))
  page.tab.pointer_down()
  page.tab.point_at(css("canvas"), F64(at.x) + 60, F64(at.y))
  page.tab.pointer_up()
  wait(200ms)
  expect page.tab.attribute("Town", "aria-pressed") == "false"
  expect honks_heard() == 0 and beats_heard() == 0 and ghost_marks(page.tab) == []
}

test "in the next town the drum is still down, but isn't keeping time"
    with Speakers = FakeSpeakers {} {
  set_time_limit(4m)
  button = each("Drum down", "Keep time")
  tab = open_town(7, 480, 400, votes: 3000)
  wait(200ms)
  tab.click(button)
  wait(200ms)
  tab.click(role(:button, "Next town"))
  wait(200ms)
  heard = beats_heard()
  wait(2s)
  expect tab.texts(css("h1")) == ["The {Names(8).town} Sack Race"]
  expect pressed(tab) == [false, button == "Drum down"] and beats_heard() == heard

  tab.press("space")
  wait(200ms)
  expect pressed(tab) == [false, false] and beats_heard() == heard + 1
}

test "the button and the L key switch the lullaby, whose beats sound softer"
    with Speakers = FakeSpeakers {} {
  set_time_limit(4m)
  tab = open_town(7, 390, 760, votes: 3000)  // A low window has no hint.
  wait(200ms)
  tab.click("Lullaby")
  wait(200ms)
  expect tab.attribute("Lullaby", "aria-pressed") == "true"
  expect tab.has_text(css(".hint"), "to hold them back")

  tab.press("space")
  tab.press("l")
  wait(200ms)
  expect tab.attribute("Lullaby", "aria-pressed") == "false"
  expect tab.has_text(css(".hint"), "Tap a beat on the town")
  expect beats_heard() == 0
  expect Speakers.play.calls.count(call => call.args.noise == :soft_drum) == 1
}

test "beats 1,200 ms apart show 60 a minute when they're soft, and 100 when they're loud" {
  set_time_limit(4m)
  is_soft = each(true, false)
  tab = open_town(7, 480, 400, votes: 3000)
  wait(200ms)
  if is_soft { tab.press("l") }
  expect tab.count(css(".tempo")) == 0
  for _ in 0..2 {
    tab.press("space")
    wait(1200ms)
  }

  wait(1600ms)
  expect tab.texts(css(".tempo"))
    == [if is_soft { "60 beats a minute" } else { "100 beats a minute" }]
  wait(300ms)
  expect tab.count(css(".tempo")) == 0
}

// How many of 48 points on a circle have just this color.
fn ring_seen(page: Visit, center: Vec2, radius: F32, hex: Int) -> Int {
  points = List.filled_by(48, k => center + direction((F32(k) + 0.5) * math.tau / 48) * radius)
  points.count(point => looks_like(page.color_at(point), hex, slack: 3))
}

test "with the lullaby on, rings show its reach and where each candidate's thumps are counted" {
  set_time_limit(8m)
  var page = Visit(7, votes: 3000)
  page.zoom_in_on(page.twin.drummer.at.mix(page.twin.election.whereabouts(:rhubarb), 0.5), 4)
  for is_soft in [true, false] {
    page.act(:toggle_lullaby, tab => tab.click("Lullaby"))
    page.draw()
    expect (ring_seen(page, page.twin.drummer.at, 8, 0x4df3ff) > 5) == is_soft
    for side in Camp.all {
      center = middle_of(page.twin.election.candidate(side))
      expect (ring_seen(page, center, 12, [0xff3d7f, 0xffcf33][Int(side)]) > 8) == is_soft
    }
  }
}

test "a ghost is pale, hides no candidate, and is marked on the scoreboard" {
  set_time_limit(8m)
  var page = Visit(7, votes: 3000)
  wait(200ms)
  expect ghost_marks(page.tab) == []

  // The first beat finds each ghost just where their candidate is.
  page.act(:toggle(:keeping_time), tab => tab.click("Keep time"))
  page.draw()
  expect looks_like(page.color_on(:rhubarb, vec2(-1.5, -3.5)), 0xff3d7f)
  expect looks_like(page.color_on(:custard, vec2(-1.5, -3.5)), 0xffcf33)

  wait(40s)
  page.catch_up()
  page.zoom_in_on(page.twin.figures()[2].foot, 2)
  page.draw()
  expect looks_like(page.color_on(:rhubarb, vec2(-1.3, -4), is_ghost: true), 0xe08aa8)
  expect looks_like(page.color_on(:custard, vec2(-1.6, -3.5), is_ghost: true), 0xe0c890)

  var quiet = Election(7, votes: 3000)
  while quiet.crowd.now < page.twin.election.crowd.now { quiet.step() }
  percents = Camp.all.map(side => quiet.race.paces(side) / 560)
  expect percents[0] != percents[1] and page.tab.texts(css("output"))[0] != "{percents[0]}%"
  expect ghost_marks(page.tab)
    == Camp.all.map(side => some("{side.label} without you: {percents[Int(side)]}%"))
  for side in Camp.all {
    (bar, mark) = (
      page.tab.bounding_box(css(".{side.name} progress")),
      page.tab.bounding_box(css(".{side.name} .bar i")),
    )
    expect ((mark.x + mark.width / 2 - bar.x) / bar.width * 100 - F64(percents[Int(side)])).abs()
      < 0.2
  }
}

test "a recount is the same town, and treats the drum's buttons as the next town does"
    with Speakers = FakeSpeakers {} {
  set_time_limit(4m)
  tab = open_town(7, 480, 400, votes: 3000)
  wait(200ms)
  tab.press("space")
  wait(1s)
  expect ghost_marks(tab).size == 2
  tab.click("Drum down")
  tab.click("Lullaby")
  for (button, town) in [("Recount", 7), ("Next town", 8)] {
    tab.click(role(:button, button))
    wait(100ms)
    expect tab.texts(css(".footnote > *")) == ["Town {town}"]
      and tab.texts(css("time")) == ["0.1 s"]
    expect tab.has_text(css(".crier"), "3,000 votes each")
    wait(1s)
    expect pressed(tab) == [false, true] and tab.attribute("Lullaby", "aria-pressed") == "true"
    expect ghost_marks(tab) == []
  }

  tab.click("Lullaby")
  tab.click("Keep time")
  wait(1s)
  heard = beats_heard()
  tab.click("Recount")
  wait(2s)
  expect pressed(tab) == [false, false] and beats_heard() == heard > 1 and ghost_marks(tab) == []
}

test "a tap that began in an earlier race does nothing, and the next is as usual" {
  set_time_limit(8m)
  is_down = each(true, false)
  var page = Visit(7, votes: 3000, width: 960, height: 600)
  wait(200ms)
  if is_down { page.act(:toggle(:napping), tab => tab.click("Drum down")) }
  page.tab.finger_down(css("canvas"), 300.0, 400.0)
  wait(100ms)
  page.tab.click(role(:button, if is_down { "Recount" } else { "Next town" }))
  page.twin = if is_down { page.twin.recount(3000) } else { page.twin.next_town(3000) }
  wait(500ms)
  page.tab.finger_up()
  wait(1s)
  expect pressed(page.tab) == [false, is_down] and ghost_marks(page.tab) == []
  page.draw()
  (kind, point) = if is_down {
    (Kind.sleeper, vec2(-5.5, -0.8))
  } else {
    (Kind.drummer, vec2(-3.4, -9.8))
  }

  expect looks_like(page.color_on(kind, point), 0x4df3ff)

  place = vec2(300, 400) / page.window
  page.twin.obey(:touch(place))
  page.act(:tap(place), tab => tap_at(tab, 300.0, 400.0, by_finger: true))
  wait(1s)
  expect pressed(page.tab) == [false, false] and ghost_marks(page.tab).is_empty() == is_down
  expect shows_drummer(edit page)
}

test "Recount and Next town both count when they come in one frame, or with the GPU away" {
  set_time_limit(4m)
  tab = open_town(7, 480, 400, votes: 3000)
  wait(200ms)
  for button in ["Next town", "Recount"] { tab.click(role(:button, button)) }
  wait(100ms)
  expect tab.texts(css(".town")) == ["Town 8"]

  tab.lose_gpu(missing_for: 3s)
  wait(200ms)
  for button in ["Recount", "Next town"] { tab.click(role(:button, button)) }
  wait(100ms)
  expect tab.texts(css(".town")) == ["Town 9"]
}

test "town 0 comes after the last town, and the page stays muted" {
  set_time_limit(4m)
  tab = open_town(4_294_967_295, 960, 600, votes: 100)
  wait(200ms)
  expect tab.texts(css("h1")) == ["The Chipping Muddling Sack Race"]
  expect tab.texts(css(".crier"))
    == ["3,000 votes each, and you slept through it. Here, take the drum!"]

  for button in ["Mute", "Next town"] { tab.click(role(:button, button)) }
  wait(200ms)
  expect tab.texts(css(".town")) == ["Town 0"] and tab.attribute("Mute", "aria-pressed") == "true"
}

// Every panel and button is inside the window, and clear of the others of its kind.
fn everything_fits(tab: BrowserTab, width: Int, height: Int) -> Bool {
  [".panel", "button"].all(kind => {
    boxes = tab.bounding_boxes(css(kind))
    boxes.all(
      it => it.x >= 0
        and it.x + it.width <= F64(width)
        and it.y >= 0
        and it.y + it.height <= F64(height)
        and boxes.count(other => other.overlaps(it)) == 1
    )
  })
}

test "the hint says that I can shoo a goose, and everything still fits" {
  set_time_limit(4m)
  (width, height) = each((960, 600), (390, 760))
  tab = open_town(7, width, height, votes: 3000)
  wait(200ms)
  tab.press("space")
  wait(200ms)
  expect tab.is_visible(
    "Tap a beat on the town, or use Space and the arrows. Tap a goose, or press G, to shoo it."
  )
  expect everything_fits(tab, width, height) and not tab.overflows_horizontally(css(".controls"))
}

test "the page answers while the historians count, and then has room for the verdict and my record" {
  set_time_limit(15m)
  tab = open_town(4, 390, 760, votes: 3000)
  wait(200ms)
  tab.press("space")
  wait(500ms)
  tab.press("space")
  tab.click("Keep time")
  wait(215s)
  expect tab.texts(css(".crier")) == ["Did you swing it? The historians are still counting."]
  tab.click("Lullaby")
  wait(100ms)
  expect tab.attribute("Lullaby", "aria-pressed") == "true" and tab.count(css(".record")) == 0

  expect becomes_true(90s, () => tab.count(css(".record")) == 1)
  for (width, height) in [(960, 600), (390, 760)] {
    tab.resize(width, height)
    wait(3900ms)
    expect tab.texts(css(".crier"))
      == ["You swung it! Rhubarb won in 185.6 s. Without you, Custard would have won in 364.1 s."]
    expect tab.texts(css(".record")) == ["Swung 1 of 1"] and tab.count(css(".tempo")) == 1
    expect everything_fits(tab, width, height)
  }

  // No town has a longer name than the next. Its panels end where the opening view expects.
  expect becomes_true(6s, () => tab.texts(css("h1")) == ["The Chipping Quibbling Sack Race"])
  for (window, panels) in windows {
    tab.resize(window.x.to_int_clamped(), window.y.to_int_clamped())
    wait(100ms)
    expect tab.bounding_boxes(css(".top .panel")).all(it => it.y + it.height < F64(panels))
  }
}

test "without a GPU, the page says so" {
  expect open_tab("/").is_visible("This page needs WebGPU.")
}
