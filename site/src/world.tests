import random
import shading { direction }
import ./geometry { middle_of }
import ./helpers/racing {
  any_command, are_alike, await_verdict, has_ghosts, last_beat, play_frame, race_to_finish, run_for,
  small_world, tap,
}
import ./helpers/screens { Screen, screens, windows }

// Saves a test the walk. This isn't in helpers/, since only World's own files can set its fields.
pub fn put_drummer(edit world: World, at: Vec2) {
  (mood, volume) = (world.drummer.mood, world.drummer.volume)
  world.drummer = Drummer(at)
  (world.drummer.mood, world.drummer.volume) = (mood, volume)
}

test "the drummer walks to a tap, and the drum is heard from where they are" {
  var world = small_world()
  world.obey(:toggle(:napping))  // So this tap only picks the drum up.
  tap(edit world, place: world.camera.to_window(vec2(300.5, 120.5)))
  run_for(edit world, 30)
  expect last_beat(world) is none
  tap(edit world)
  expect world.election.drum.last?.at == nearest_spot(vec2(300, 120))
}

test "a tap's beat is timed from when it began, however long it's held" {
  var world = small_world()
  tap(edit world, tenths: 1)
  run_for(edit world, 5)
  tap(edit world, tenths: 3)
  expect last_beat(world) == some((600, 600))
  expect world.take_noises().count(noise => noise == :drum) == 2
}

test "dragging the town about gives the crowd no beat" {
  var world = small_world()
  world.obey(:touch(vec2(0.5, 0.5)))
  run_for(edit world, 1)
  world.obey(:look(vec2(0.5, 0.5), vec2(0.1, 0), 1))
  run_for(edit world, 1)
  expect last_beat(world) is none
}

test "the drummer can't be steered off the map" {
  var world = small_world()
  world.obey(:steer(vec2(-1, -1)))
  run_for(edit world, 150)
  expect world.drummer.at == Vec2.zero()
}

test "keeping time repeats the last tempo, and a tap doesn't upset it" {
  var world = small_world()
  world.obey(:beat)
  run_for(edit world, 6)
  world.obey(:beat)
  world.obey(:toggle(:keeping_time))
  run_for(edit world, 11)
  tap(edit world)
  run_for(edit world, 10)
  expect last_beat(world) == some((2400, 600))
}

test "keeping time remembers the tempo while a hand moves to the button" {
  var world = small_world()
  world.obey(:beat)
  run_for(edit world, 5)
  world.obey(:beat)
  run_for(edit world, 16)
  world.obey(:toggle(:keeping_time))
  run_for(edit world, 11)
  expect last_beat(world) == some((3120, 500))
}

test "keeping time remembers the tempo after a tap to walk somewhere" {
  var world = small_world()
  world.obey(:beat)
  run_for(edit world, 5)
  world.obey(:beat)
  run_for(edit world, 30)
  tap(edit world)
  world.obey(:toggle(:keeping_time))
  run_for(edit world, 11)
  expect last_beat(world) == some((4500, 500))
}

test "a drum that's been put down is silent, even if the town is dragged about" {
  var world = small_world()
  world.obey(:toggle(:keeping_time))
  world.obey(:toggle(:napping))
  world.obey(:touch(vec2(0.5, 0.5)))
  run_for(edit world, 20)
  expect last_beat(world) is none

  world.obey(:beat)
  expect world.drummer.mood == :ready and last_beat(world) is not none
}

test "the drummer sleeps on in the next town, until the drum is picked up" {
  var world = World(Election(7, votes: 200))
  world.obey(:beat)
  world.obey(:toggle(:napping))
  world = world.next_town(200)
  run_for(edit world, 20)
  expect world.election.town.seed == 8 and last_beat(world) is none
  expect world.figures().any(it => it.kind == :sleeper)

  world.obey(:beat)
  expect world.drummer.mood == :ready and last_beat(world) == some((2000, 720))
}

test "a beat keeps the reach that it was struck with, however it's played" {
  (is_soft, is_tapped) = (each(true, false), each(true, false))
  var world = small_world()
  if is_soft { world.obey(:toggle_lullaby) }
  world.obey(if is_tapped { :touch(vec2(0.5, 0.5)) } else { :beat })
  world.obey(:toggle_lullaby)
  if is_tapped { world.obey(:tap(vec2(0.5, 0.5))) }
  world.advance(20)
  expect world.election.drum.last?.volume.reach == (if is_soft { 8 } else { 34 })
  expect world.take_noises() == [if is_soft { :soft_drum } else { :drum }]
}

test "keeping time plays each beat as the lullaby's button then stands" {
  var world = small_world()
  world.obey(:toggle(:keeping_time))
  for volume in [Volume.loud, :soft, :loud] {
    run_for(edit world, 8)
    expect world.election.drum.last?.volume == volume
    world.obey(:toggle_lullaby)
    expect world.election.drum.last?.volume == volume
  }
}

test "switching the lullaby plays no beat, leaves the drum down, and lasts into the next town" {
  var world = small_world()
  world.obey(:toggle(:napping))
  world.obey(:toggle_lullaby)
  expect last_beat(world) is none and world.take_noises() == [] and world.drummer.mood == :napping
  expect world.next_town(200).drummer.volume == :soft
}

test "the tempo shows for three seconds after a flourish, a long tap or a beat that's kept" {
  var world = small_world()
  expect world.report().tempo is none
  world.obey(:beat)
  run_for(edit world, 7)
  world.obey(:beat)
  run_for(edit world, 3)
  match each(0..3) {
    0 => world.obey(:beat)
    1 => tap(edit world, tenths: 20)
    else => {
      world.obey(:toggle(:keeping_time))
      run_for(edit world, 4)
      world.obey(:toggle(:napping))
    }
  }

  run_for(edit world, 29)
  expect world.report().tempo == 86
  run_for(edit world, 1)
  expect world.report().tempo is none
}

test "the winner is sworn in, and then it's time for the next town" {
  set_time_limit(240s)
  var world = World(Election(3, votes: 3000))
  for _ in 0..6000 {
    if world.election.race.outcome() is none { world.advance(100) }
  }

  some(:won(side)) = world.election.race.outcome() else panic("nobody won")
  run_for(edit world, 45)
  expect world.report().bulletin
    .starts_with("{world.crier.names.candidate(side)} wins for {side.label}")
  on_steps = world.figures().filter(it => (it.foot - world.steps()).length() < 0.01)
  expect on_steps.map(it => it.kind.name) == [side.name] and world.leaving_for is none

  run_for(edit world, 330)
  expect world.report().bulletin.starts_with("Word comes from the next town")
    and world.leaving_for is none
  run_for(edit world, 10)
  expect world.leaving_for == :next_town
}

test "with no winner, the goose goes under the hat" {
  cast = ceremony.figures(none, vec2(50, 50), 18)
  expect cast.map(it => (it.kind, it.foot.x)) == [(:goose, 50), (:hat, 50)] and cast[1].lift < 2
}

test "a beat makes one noise, and so does each bounce" {
  var world = World(Election(1, votes: 3000))
  world.obey(:beat)
  expect world.take_noises() == [:drum] and world.take_noises() == []

  run_for(edit world, 100)
  noises = world.take_noises()
  for side in Camp.all {
    expect 3 < noises.count(noise => noise == :bounce(side)) < 24
  }
}

test "town 7 left alone makes 271 and 269 bounces, one fanfare and seven honks" {
  set_time_limit(4m)
  var world = World(Election(7, votes: 3000))
  while world.leaving_for is none { play_frame(edit world) }
  noises = world.take_noises()
  kinds = [Noise.bounce(:rhubarb), :bounce(:custard), :fanfare, :honk, :drum, :soft_drum]
  expect kinds.map(kind => noises.count(noise => noise == kind)) == [271, 269, 1, 7, 0, 0]
}

test "a bounce isn't heard again in a frame that takes no time" {
  var world = World(Election(7, votes: 3000))
  while world.take_noises() == [] { world.advance(20) }
  world.advance(0)
  expect world.take_noises() == []
}

test "frames that take no time add no noise, from the starting line to the next town" {
  set_time_limit(4m)
  var rng = random.new(1), world = World(Election(7, votes: 3000)), heard = Set<Noise>()
  while world.leaving_for is none {
    if rng.chance(0.2) { world.obey(any_command(edit rng)) }
    world.count_on()
    world.advance(F32(1 + rng.float() * 130))
    for noise in world.take_noises() { heard.add(noise) }
    world.advance(0)
    expect world.take_noises() == []
  }

  expect heard.size == 6  // That's every noise there is.
}

test "in any town, the opening view has both candidates whole, below the panels" (seed: u32) {
  set_time_limit(120s)
  vote = Election(seed, votes: 1)
  for (window, panels) in windows {
    var world = World(vote)
    world.resize(window.x / window.y)
    for _ in 0..50 {
      size = 15 * figure.boost(world.camera.view())
      for hopeful in world.figures()[..2] {
        top = world.camera.to_window(hopeful.foot - vec2(0, size)) * window
        expect top.y > panels and 20 < top.x < window.x - 20
      }

      world.advance(100)
    }
  }
}

fn show_on(edit world: World, screen: Screen) {
  (width, height) = (screen.window.x, screen.window.y)
  world.resize(width / height, clear: Strip {
    top: screen.top / height,
    bottom: screen.bottom / height,
  })
}

fn Screen.shows(self, world: World, point: Vec2) -> Bool {
  pixel = world.camera.to_window(point) * @window
  0 < pixel.x < @window.x and @top < pixel.y < @bottom
}

// The nearest pixel to the ground at someone's feet.
fn Screen.pixel_under(self, world: World, kind: figure.Kind) -> Vec2 {
  shown = world.figures().first_where(it => it.kind == kind) else panic("there's no such figure")
  (world.camera.to_window(shown.foot) * @window).map(F32.round)
}

// Each candidate as they're drawn, however they're tilted, with their shadow and their ring's
// middle.
fn Screen.shows_candidates(self, world: World) -> Bool {
  boost = figure.boost(world.camera.view())
  Camp.all.all(side => {
    hopeful = world.figures()[Int(side)]
    waist = hopeful.foot + figure.waist * boost - vec2(0, hopeful.lift)
    body = [vec2(0, -9), vec2(-4, 5), vec2(4, 5)].map(
      point => waist + point.rotate(direction(hopeful.tilt)) * vec2(hopeful.facing, 1) * boost
    )
    ground = [hopeful.foot + vec2(0, 2) * boost, world.election.whereabouts(side)]
    (body + ground).all(point => @shows(world, point))
  })
}

// One race is watched on every screen at once. Now and then the windows change, or the view is
// thrown somewhere else before Race is chosen again.
test "the Race view has both candidates in sight on any screen, and closes in when they're near" {
  set_time_limit(10m)
  seed = u32(each(0..6))
  lulled = [none, some(Camp.rhubarb), some(Camp.custard)][seed % 3]
  var rng = random.new(seed), world = World(Election(seed, votes: 3000))
  var cameras = screens.map(_ => world.camera), due: F32 = 10, last_apart: F32 = 5
  world.obey(:toggle_lullaby)
  while world.election.ending() is none {
    if world.seconds() > 20 and rng.chance(0.01) {
      (x, y) = rng.float32_pair()
      rng.shuffle(edit cameras)
      cameras[0].pan_and_zoom(vec2(x, y), vec2(y, x) - 0.5, F32(rng.float() * 20 + 0.1))
      (due, last_apart) = (world.seconds() + 2, world.seconds())
    }

    gap = world.election.whereabouts(:rhubarb) - world.election.whereabouts(:custard)
    if gap.length() > 20 { last_apart = world.seconds() }
    for k, screen in screens {
      world.camera = cameras[k]
      show_on(edit world, screen)
      world.aim_camera(0.1)
      cameras[k] = world.camera
      if world.seconds() + 0.1 >= due { expect screen.shows_candidates(world) }
      if world.seconds() > last_apart + 3 {
        size = world.camera.view().size
        expect min(size.x, size.y) < 260
      }
    }

    play_frame(edit world, drumming_on: if world.seconds() > 12 { lulled } else { none }, gap: 1000)
  }
}

test "the Race view frames town 7 to the pixel, in the race and at the swearing-in" {
  set_time_limit(4m)
  var world = World(Election(7, votes: 3000))
  screen = screens[5]
  show_on(edit world, screen)
  run_for(edit world, 600)
  expect world.camera.view().size.x.round() == 304
  expect screen.pixel_under(world, :rhubarb) == vec2(508, 459)
  expect screen.pixel_under(world, :custard) == vec2(500, 288)

  run_for(edit world, 1150)
  expect world.camera.view().size.x.round() == 192
  expect screen.pixel_under(world, :rhubarb) == vec2(480, 270)
}

test "a drummer who keeps time is in sight too, from any corner of town" {
  set_time_limit(120s)
  screen = each(screens)
  var world = small_world()
  show_on(edit world, screen)
  world.obey(:toggle(:keeping_time))
  for corner in [vec2(0, 0), vec2(0, 1), vec2(1, 1), vec2(1, 0)] {
    world.drummer.walk_to(corner * plan.size)
    run_for(edit world, 140)
    expect screen.shows(world, world.drummer.at) and screen.shows_candidates(world)
  }
}

test "town 19's leader is in sight on a phone, however long the lead" {
  set_time_limit(10m)
  var world = World(Election(19))
  show_on(edit world, screens[0])
  run_for(edit world, 1300)
  expect world.report().bulletin.starts_with("Uncle Monty Dollop leads")
    and screens[0].shows_candidates(world)
}

test "on a phone, I can tap a lullaby at a candidate's feet for the whole race" {
  set_time_limit(10m)
  var world = World(Election(6, votes: 3000))
  show_on(edit world, screens[0])
  world.obey(:toggle_lullaby)
  while world.election.ending() is none {
    if world.seconds() >= 10 { expect screens[0].shows_candidates(world) }
    if world.election.crowd.now % 1000 == 0 {
      tap(edit world, place: world.camera.to_window(world.figures()[0].foot))
    }

    world.advance(100)
  }

  expect world.election.race.outcome() == some(:won(:custard))
}

test "whatever is played, at any frame rate, the ghosts run the race with the drum down" {
  set_time_limit(4m)
  seed = each(0..6)
  var rng = random.new(u32(seed)), world = World(Election(u32(seed), votes: 1500))
  var asleep = copy world
  asleep.obey(:toggle(:napping))
  for _ in 0..400 {
    if rng.chance(0.2) { world.obey(any_command(edit rng)) }
    frame = F32(rng.float() * 130)
    world.advance(frame)
    asleep.advance(frame)
    ghosts = world.figures().filter(it => it.is_ghost).map(it => Figure { ..it, is_ghost: false })
    expect ghosts.is_empty() == (last_beat(world) is none and world.election.flights.is_empty())
    if world.ghosts is some(other) {
      expect are_alike(other.election, asleep.election)
      expect world.report().ghosts == asleep.election.race
      expect ghosts == asleep.candidates.figures(asleep.election, figure.boost(world.camera.view()))
    }
  }

  expect world.ghosts is not none and not are_alike(world.election, asleep.election)
}

test "the ghosts leave the real race just as it would be without them" {
  set_time_limit(120s)
  var world = World(Election(7, votes: 1500)), alone = Election(7, votes: 1500)
  for _ in 0..30 {
    run_for(edit world, 6)
    for _ in 0..30 { alone.step() }
    expect are_alike(world.election, alone)
    world.obey(:beat)
    alone.strike_drum(nearest_spot(world.drummer.at))
  }
}

test "with no beat before the finish there are no ghosts, and I slept through it" {
  set_time_limit(10m)
  (votes, time) = each((3000, "162.9 s"), (20_000, "250.4 s"))
  var world = World(Election(7, votes))
  world.obey(:touch(vec2(0.5, 0.5)))  // It only becomes a beat once the race is over.
  race_to_finish(edit world)
  world.obey(:tap(vec2(0.5, 0.5)))
  run_for(edit world, 10)
  world.obey(:beat)
  expect last_beat(world) is not none and world.report().ghosts is none and not has_ghosts(world)
  expect await_verdict(edit world)
    == "You slept through it. Rhubarb won in {time}, with you or without you."
  expect world.report().score == Score { swung: 0, towns: 1 }
  expect news.stopwatch(world.report().stopwatch) == time and 24.9 < world.ceremony.seconds < 25.2
}

fn swing_town_6() -> World {
  var world = World(Election(6, votes: 3000))
  race_to_finish(edit world, drumming_on: :rhubarb)
  expect world.report().score is none
  expect await_verdict(edit world)
    == "You swung it! Rhubarb won in 105.0 s. Without you, Custard would have won in 186.5 s."
  expect world.report().score == Score { swung: 1, towns: 1 }
  world
}

test "a swung town stays on my record if I leave its recount before the verdict" {
  set_time_limit(8m)
  var world = swing_town_6().recount(3000)
  race_to_finish(edit world)
  while world.ceremony.seconds < 24.85 { world.advance(100) }
  expect world.verdict is none
  world.obey(:leave(:next_town))
  run_for(edit world, 2)
  expect world.report().score == Score { swung: 1, towns: 1 }

  world = world.next_town(3000)
  race_to_finish(edit world)
  expect await_verdict(edit world).starts_with("You slept through it")
  expect world.report().town == 7 and world.report().score == Score { swung: 1, towns: 2 }
}

test "a recount starts the town from its line-up, and its verdict replaces the last" {
  set_time_limit(8m)
  var world = swing_town_6().recount(3000)
  expect are_alike(world.election, Election(6, votes: 3000))
  expect world.report().stopwatch == 0 and world.report().ghosts is none and not has_ghosts(world)

  race_to_finish(edit world)
  expect await_verdict(edit world)
    == "You slept through it. Custard won in 186.5 s, with you or without you."
  expect world.report().score == Score { swung: 0, towns: 1 }
}

test "hurrying town 7 along earns no credit, and the ghosts leave for the swearing-in" {
  set_time_limit(4m)
  var world = World(Election(7, votes: 3000))
  for _ in 0..600 { play_frame(edit world, drumming_on: :custard) }
  marks = try world.report().ghosts
  expect Camp.all.map(side => marks.paces(side) / 560) == [32, 23] and has_ghosts(world)

  race_to_finish(edit world, drumming_on: :custard)
  at_finish = world.report().ghosts
  expect not has_ghosts(world)
  expect await_verdict(edit world)
    == "Rhubarb won in 94.8 s. Without you, Rhubarb would have won anyway, in 162.9 s."
  expect world.report().ghosts == at_finish
}

test "a lullaby loses a candidate the race, while the ghosts wait at the end of theirs" {
  set_time_limit(4m)
  var world = World(Election(7, votes: 3000))
  world.obey(:toggle_lullaby)
  for _ in 0..1650 { play_frame(edit world, drumming_on: :rhubarb, gap: 1000) }
  waiting = world.figures().filter(it => it.is_ghost).map(it => it.foot)
  for _ in 0..100 { play_frame(edit world, drumming_on: :rhubarb, gap: 1000) }
  expect world.figures().filter(it => it.is_ghost).map(it => it.foot) == waiting
  expect waiting.size == 2 and world.report().ghosts?.outcome() == some(:won(:rhubarb))

  race_to_finish(edit world, drumming_on: :rhubarb, gap: 1000)
  expect not world.is_counting()
  expect await_verdict(edit world).starts_with("You swung it! Custard won")
}

test "at full size, the town goes on while the historians count, and then waits for the verdict" {
  set_time_limit(15m)
  var world = World(Election(7))
  race_to_finish(edit world, drumming_on: :custard)
  for _ in 0..450 { play_frame(edit world) }
  expect world.report().bulletin == "Did you swing it? The historians are still counting."
  expect world.next_town(200).report().score is none
  expect world.election.crowd.voters.any(it => it.since > world.election.crowd.now - 20)

  said = await_verdict(edit world)
  expect said.contains("Without you, Rhubarb would have won") and said.ends_with("in 250.4 s.")
  for _ in 0..79 { play_frame(edit world) }
  expect world.report().bulletin == said and world.leaving_for is none
  for _ in 0..53 { play_frame(edit world) }
  expect world.leaving_for == :next_town
}

fn flying(world: World) -> List<Family> { flights.all.filter(it => world.election.is_flying(it)) }

// Puts the drummer this many spots to the right of a goose.
fn stand_by(edit world: World, family: Family, spots: F32 = 0) {
  put_drummer(edit world, middle_of(world.election.goose(family)) + vec2(spots, 0))
}

// Town 7, after a second of drumming.
fn drummed_world(votes: Size = 3000) -> World {
  var world = World(Election(7, votes))
  for _ in 0..10 { play_frame(edit world, drumming_on: :custard) }
  _ = world.take_noises()
  world
}

test "G shoos a goose within 34 spots, lullaby or not, and otherwise does nothing" {
  set_time_limit(120s)
  (spots, is_soft) = (each(F32(30), 34, 35, 40), each(false, true))
  var world = drummed_world()
  stand_by(edit world, 2, spots)
  if is_soft { world.obey(:toggle_lullaby) }
  before = copy world
  world.obey(:shoo)
  expect flying(world) == (if spots <= 34 { [2] } else { [] })
  expect world.take_noises() == (if spots <= 34 { [:honk] } else { [] })
  expect world.drummer == before.drummer and world.election.drum == before.election.drum
}

test "G passes over a goose that's in the air" {
  set_time_limit(120s)
  var world = drummed_world()
  stand_by(edit world, 1)
  world.obey(:shoo)
  run_for(edit world, 99)
  stand_by(edit world, 1)
  _ = world.take_noises()
  world.obey(:shoo)
  expect flying(world) == [1] and world.take_noises() == []
  run_for(edit world, 1)
  expect flying(world) == []
}

test "a shoo sends the ghosts out but leaves the drum down, and a G that misses does neither" {
  set_time_limit(120s)
  var world = small_world()
  world.obey(:toggle(:napping))
  stand_by(edit world, 3, spots: 40)
  world.obey(:shoo)
  expect not has_ghosts(world)

  stand_by(edit world, 3)
  world.obey(:shoo)
  expect has_ghosts(world) and world.ghosts?.election.walking_geese().size == 4
  expect world.drummer.mood == :napping and last_beat(world) is none
}

test "a shoo doesn't bring the drum's tempo back" {
  set_time_limit(120s)
  var world = drummed_world()
  run_for(edit world, 30)
  stand_by(edit world, 0)
  world.obey(:shoo)
  expect flying(world) == [0] and world.report().tempo is none
}

test "shooing alone changes a race, and the verdict has the one that I left alone" {
  set_time_limit(4m)
  var world = World(Election(7, votes: 3000))
  while world.election.ending() is none {
    for family in flights.all {
      stand_by(edit world, family)
      world.obey(:shoo)
    }

    play_frame(edit world)
  }

  expect last_beat(world) is none and news.stopwatch(world.report().stopwatch) != "162.9 s"
  said = await_verdict(edit world)
  expect said.contains("Without you, Rhubarb would have won") and said.ends_with("in 162.9 s.")
}

test "the next town and a recount begin with every goose on the ground" {
  set_time_limit(4m)
  var world = drummed_world()
  stand_by(edit world, 2)
  world.obey(:shoo)
  run_for(edit world, 10)
  next = world.next_town(3000)
  expect flying(world) == [2] and next.report().town == 8 and flying(next) == []

  world = world.recount(3000)
  expect flying(world) == []
  race_to_finish(edit world)

  // This one comes too late to matter.
  stand_by(edit world, 2)
  world.obey(:shoo)
  expect flying(world) == [2]
  expect await_verdict(edit world)
    == "You slept through it. Rhubarb won in 162.9 s, with you or without you."
}

// Each grown goose on the street, followed by its three goslings.
fn birds(world: World) -> List<Figure> {
  cast = world.figures()
  cast[cast.size - 16..].map(it => it)
}

test "geese shooed four seconds apart come down as far apart, where they'd have been anyway" {
  set_time_limit(120s)
  var world = drummed_world(), left_alone = drummed_world()
  for tenths in 0..160 {
    if tenths is 0 | 40 {
      stand_by(edit world, if tenths == 0 { 2 } else { 0 })
      world.obey(:shoo)
    }

    expect flying(world)
      == flights.all.filter(it => (it == 2 and tenths < 100) or (it == 0 and 40 <= tenths < 140))

    for k, bird in birds(world) {
      walking = birds(left_alone)[k]
      expect bird.foot == walking.foot
      if not flying(world).has(k / 4) {
        expect bird.wings == 0 and bird.lift <= 0.3
      } else if (k / 4 == 2 and 5 <= tenths <= 95) or (k / 4 == 0 and 45 <= tenths <= 135) {
        expect bird.wings > 0 and bird.lift >= 8
      }
    }

    play_frame(edit world, drumming_on: :custard)
    play_frame(edit left_alone, drumming_on: :custard)
  }
}

const belly = vec2(-0.4, -3.8)

// Where a point of a bird's drawing is in the window, if it isn't tilted.
fn place_on(world: World, bird: Figure, point: Vec2 = belly) -> Vec2 {
  offset = point * vec2(bird.facing, 1) * bird.scale * figure.boost(world.camera.view())
  world.camera.to_window(bird.foot + offset - vec2(0, bird.lift))
}

fn on_goose(world: World, family: Family) -> Vec2 { place_on(world, birds(world)[family * 4]) }

// Taps, and says whether that was heard as a beat, gave the crowd one and set the drummer off.
fn is_ordinary_tap(edit world: World, place: Vec2) -> Bool {
  _ = world.take_noises()
  (now, from) = (world.election.crowd.now, world.drummer.at)
  tap(edit world, place: place)
  noises = world.take_noises()
  world.advance(100)
  noises == [:drum] and world.election.drum.last?.time == now and world.drummer.at != from
}

test "a tap on a goose is only a shoo, and its ten seconds begin when the tap ends" {
  set_time_limit(120s)
  mood = each(Mood.all)
  var world = drummed_world()
  world.drummer.mood = mood
  var untapped = copy world
  world.obey(:touch(on_goose(world, 2)))
  expect world.take_noises() == []

  // By now the goose has walked out from under the finger.
  place = on_goose(world, 2)
  run_for(edit world, 60)
  expect flying(world) == [] and world.goose_under(place) is none
  _ = world.take_noises()
  world.obey(:tap(place))
  expect world.take_noises() == [:honk]
  run_for(edit world, 99)
  expect flying(world) == [2]
  run_for(edit world, 1)
  run_for(edit untapped, 160)
  expect flying(world) == [] and world.drummer == untapped.drummer
  expect world.election.drum == untapped.election.drum
}

test "a tap on a goose in the air is an ordinary one, and once it's down it can be shooed again" {
  set_time_limit(120s)
  var world = drummed_world()
  tap(edit world, place: on_goose(world, 2))
  run_for(edit world, 50)
  expect is_ordinary_tap(edit world, on_goose(world, 2))
  run_for(edit world, 48)
  expect flying(world) == [2]
  run_for(edit world, 1)
  expect flying(world) == []

  tap(edit world, place: on_goose(world, 2))
  run_for(edit world, 99)
  expect flying(world) == [2]
  run_for(edit world, 1)
  expect flying(world) == []
}

test "a tap shoos nothing if its goose lands during it, or is shooed by G during it" {
  set_time_limit(120s)
  var world = drummed_world()
  stand_by(edit world, 2, spots: 10)
  world.obey(:touch(on_goose(world, 2)))
  world.obey(:shoo)
  run_for(edit world, 10)
  _ = world.take_noises()
  world.obey(:tap(on_goose(world, 2)))
  expect world.take_noises() == []

  run_for(edit world, 89)
  tap(edit world, tenths: 1, place: on_goose(world, 2))
  expect flying(world) == [] and last_beat(world)?.0 == 10_900
}

test "at any zoom, a tap has to begin on the grown goose as it's drawn" {
  set_time_limit(120s)
  (window, scale) = (each(vec2(960, 600), vec2(390, 760)), each(F32(0.1), 1, 3, 100))
  var world = drummed_world(votes: 200)
  world.resize(window.x / window.y)
  world.obey(:look(on_goose(world, 1), Vec2.zero(), scale))
  for _ in 0..2 {
    run_for(edit world, 200)  // It has turned round by the second time.
    bird = birds(world)[4]
    for point in [belly, vec2(2.9, -9.4), vec2(-4.4, -5.2), vec2(0.5, -1)] {
      expect world.goose_under(place_on(world, bird, point)) == 1
    }

    for point in [vec2(-3, -9), vec2(2.5, -13), vec2(6, -4), vec2(-7, -4), vec2(0, 1.5)] {
      expect world.goose_under(place_on(world, bird, point)) is none
    }
  }
}

test "a tap on a gosling is an ordinary one, even if it ends on the goose" {
  set_time_limit(120s)
  var world = drummed_world()
  run_for(edit world, 150)  // Before that, the family is bunched up at the curb.
  world.obey(:look(on_goose(world, 2), Vec2.zero(), 4))
  expect is_ordinary_tap(edit world, place_on(world, birds(world)[11]))

  world.obey(:touch(place_on(world, birds(world)[11])))
  world.obey(:tap(on_goose(world, 2)))
  expect flying(world) == []
}

test "a drag that begins on a goose shoos nothing, and nor does the next tap" {
  set_time_limit(120s)
  var world = drummed_world()
  world.obey(:touch(on_goose(world, 2)))
  world.obey(:look(on_goose(world, 2), vec2(0.1, 0), 1))
  run_for(edit world, 10)
  expect is_ordinary_tap(edit world, vec2(0.5, 0.5)) and flying(world) == []
}

test "the goose that reads the oath can't be shooed" {
  set_time_limit(4m)
  var world = World(Election(7, votes: 3000))
  race_to_finish(edit world, drumming_on: :custard)
  expect world.election.ending()?.outcome == some(:won(:rhubarb))
  expect news.stopwatch(world.report().stopwatch) == "94.8 s"

  run_for(edit world, 60)
  clerk = world.figures().first_where(it => it.kind == :goose) else panic("no goose")
  expect clerk.foot == world.steps() - vec2(17, 0)
  expect is_ordinary_tap(edit world, place_on(world, clerk))
  run_for(edit world, 20)
  world.obey(:shoo)
  expect (world.drummer.at - clerk.foot).length() < 5 and world.election.flights.is_empty()
  expect world.figures().any(it => it.foot == clerk.foot and it.lift == 0 and it.wings == 0)
}
