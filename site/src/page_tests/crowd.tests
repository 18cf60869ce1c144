// How the voters are drawn, with their flour and their falls.
import shading { Vec2, direction, fract, random, sin, vec2 }
import test_tabs { wait }
import ../election/geese
import ../geometry { box, middle_of }
import ../helpers/visit { Visit, looks_like, sweep }
import ../rules/camp { Camp }
import ../rules/spot { Spot }
import ../rules/voter { Voter }
import ../world { World }

with test_tabs

// How many voters are within five spots, and how many of those have landed in this span of time.
fn landings(world: World, at: Spot, newest: Int, oldest: Int) -> (Int, Int) {
  everyone = world.election.crowd
  ages = everyone.voters.filter(it => it.from.is_within(5, at)).map(it => everyone.now - it.since)
  (ages.size, ages.count(age => newest <= age <= oldest))
}

fn first_spot(matches: fn(Spot) -> Bool) -> Spot {
  spots = List.filled_by(400, k => Spot { x: 60 + k % 20 * 2, y: 55 + k / 20 * 2 })
  spots.first_where(matches) else panic("no spot in the square will do")
}

// Nearly everyone within five spots has just landed.
fn is_in_band(world: World, at: Spot) -> Bool {
  (near, landed) = landings(world, at, 0, 220)
  near > 30 and landed * 10 > near * 8
}

// The leading characters are drawn over everything else.
fn is_clear_of_cast(world: World, point: Vec2, margin: F32 = 0) -> Bool {
  world.figures()
    .all(it => box(point, it.foot - vec2(0, 6) * it.scale, vec2(6, 8) * it.scale) > margin)
}

// Where the middle of a hopping voter's sack is drawn.
fn sack_of(person: Voter, now: Int) -> Vec2 {
  flight = max(F32(now - person.since) / F32(person.until - person.since) - 0.2, 0) / 0.8
  middle_of(person.from).mix(middle_of(person.at), flight)
    - vec2(0, 0.45 + 5 * flight * (1 - flight))
}

// The one voter in twenty who would laugh aloud.
fn is_loud(id: Int) -> Bool { fract(random(3 * id + 2) * 97) < 0.049 }

// How far a voter is through their hop or their fall, from 0 to 1.
fn progress(world: World, id: Int) -> F32 {
  person = world.election.crowd.voters[id]
  F32(world.election.crowd.now - person.since) / F32(person.until - person.since)
}

// Flour is cream too, so this looks for the letters' outlines as well as their strokes.
fn says_ha(page: Visit, id: Int) -> Bool {
  foot = middle_of(page.twin.election.crowd.voters[id].at)
    + (vec2(random(3 * id), random(3 * id + 1)) - 0.5) * 0.7
  middle = foot - vec2(0, 2.5 + 4 * progress(page.twin, id))
  wobble = direction(sin(page.twin.seconds() * 9 + random(3 * id + 2) * 50) * 0.25)
  (strokes, outlines) =
    ([vec2(-1.3, -0.6), vec2(-0.85, 0), vec2(0.8, -0.7)], [vec2(-1.58, 0), vec2(0.8, -1.08)])
  strokes.all(point => looks_like(page.color_at(middle + point.rotate(wobble)), 0xfff6e3))
    and outlines.all(point => looks_like(page.color_at(middle + point.rotate(wobble)), 0x221a38))
}

test "a voter is drawn in their camp's color, at their place in the hop" {
  set_time_limit(4m)
  var page = Visit(1, votes: 3000)
  page.zoom_in_on(page.twin.election.whereabouts(:custard) + vec2(12, 0), 6)
  wait(5s)
  page.draw()
  everyone = page.twin.election.crowd
  sacks = everyone.voters.map(it => sack_of(it, everyone.now))
  for side in Camp.all {
    // Of those with nobody in the way, the one who's farthest ahead is clear of the flour too.
    in_midair = everyone.voters.filter(
      it => it.camp == side
        and it.posture == :hopping
        and everyone.now - it.since > 300
        and 0.1 < page.twin.camera.to_window(middle_of(it.at)).y < 0.9
        and is_clear_of_cast(page.twin, sack_of(it, everyone.now))
        and sacks.count(other => (other - sack_of(it, everyone.now)).length() < 1.5) == 1
    )
    person = in_midair.max_by(it => it.at.x + it.from.x) else panic("nobody is in the air")
    expect looks_like(page.color_at(sack_of(person, everyone.now)), [0xe03070, 0xeab024][Int(side)])
  }
}

test "flour hangs where people have just landed together, and elsewhere both camps show" {
  set_time_limit(4m)
  var page = Visit(1)
  page.zoom_in_on(vec2(80, 75), 6)
  wait(4s)
  page.draw()
  thump = first_spot(at => landings(page.twin, at, 40, 140).1 > 36)
  flour = page.color_at(middle_of(thump))
  expect flour.r > 210 and flour.g > 165 and flour.b > 140

  lull = first_spot(at => landings(page.twin, at, 0, 300) is (50..=99, 0))
  colors = sweep(middle_of(lull)).map(point => page.color_at(point))
  expect colors.any(color => looks_like(color, 0xe03070))
  expect colors.any(color => looks_like(color, 0xeab024))
}

test "with no drum, bands of flour are rolling through the town after 40 seconds" {
  set_time_limit(10m)
  var page = Visit(7)
  page.act(:watch(:town), tab => tab.click("Town"))
  wait(39700ms)
  page.draw()
  spots = List.filled_by(2000, k => Spot { x: 30 + k % 50 * 10, y: 20 + k / 50 * 8 })
  bands = spots.filter(at => is_in_band(page.twin, at))
  expect bands.size > 40
  expect bands.count(at => page.color_at(middle_of(at)).b > 150) > bands.size * 9 / 10

  // Half a hop later, the flour has left those places for others.
  wait(200ms)
  page.draw()
  expect bands.count(at => page.color_at(middle_of(at)).b > 150) < bands.size / 4
  expect spots.count(at => is_in_band(page.twin, at)) > 40
}

test "flour has the tint of the camp that puffed it" {
  set_time_limit(4m)
  var page = Visit(1)
  page.act(:watch(:town), tab => tab.click("Town"))
  wait(4s)
  page.draw()
  everyone = page.twin.election.crowd
  spots = List.filled_by(2000, k => Spot { x: 30 + k % 50 * 10, y: 20 + k / 50 * 8 })
  for side in Camp.all {
    purest = spots.max_by(
      at => everyone.thump(side, at).landed - 3 * everyone.thump(side.rival(), at).landed
    ) else panic("no spots")
    tint = page.color_at(middle_of(purest))
    expect tint.r > 230 and (tint.g - tint.b > 20) == (side == :custard)
  }
}

test "a goose leaves a heap of floury, giggling bodies" {
  set_time_limit(4m)
  var page = Visit(1)
  wake = geese.whereabouts(page.twin.election.town.plan, 0, 2.4)
  page.zoom_in_on(wake, 8)
  wait(2s)
  page.draw()
  expect looks_like(page.color_on(:goose, vec2(-0.8, -3.6)), 0xb4b3cf)

  // The fallen are paler than anyone who's still on their feet.
  fallen =
    page.twin.election.crowd.voters.filter(it => it.posture == :fallen and it.camp == :rhubarb)
  in_front = fallen
    .map(it => middle_of(it.at))
    .filter(at => is_clear_of_cast(page.twin, at - vec2(0, 1.2)))
    .sorted_by(at => ((at - wake - vec2(0, 3.5)).length() * 100).to_int_clamped())
  expect in_front[..8].any(at => looks_like(page.color_at(at - vec2(0, 1.2)), 0xf58f9c))
}

test "a HA floats up from someone who's fallen, and not from someone who's hopping" {
  set_time_limit(8m)
  var page = Visit(1)
  wait(2s)
  page.catch_up()
  loud = List.filled_by(40_000, id => id).filter(id => is_loud(id))
  earlier = copy page.twin.election.crowd.voters
  in_view = loud.filter(id => is_clear_of_cast(page.twin, middle_of(earlier[id].at), margin: 12))
  laugher = in_view.max_by(id => earlier[id].until) else panic("nobody is loud")
  expect earlier[laugher].posture == :fallen

  page.zoom_in_on(middle_of(earlier[laugher].at) - vec2(0, 4), 10)
  page.draw()
  expect says_ha(page, laugher)
  wait(1s)
  page.draw()
  expect says_ha(page, laugher)

  voters = page.twin.election.crowd.voters
  bystander = loud.first_where(
    id => voters[id].posture == :hopping
      and voters[id].at.is_within(7, voters[laugher].at)
      and 0.1 < progress(page.twin, id) < 0.85
  ) else panic("nobody is hopping nearby")
  expect not says_ha(page, bystander)
}
