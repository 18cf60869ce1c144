import random
import shading { direction }
import ../helpers/looks { candidate_of, figure_of }
import ../helpers/racing { play_frame, run_for, small_world, tap }
import ../helpers/screens { Screen, opening_gap, opening_screens }

fn show_on(edit world: World, screen: Screen) {
  (width, height) = (F32(screen.width), F32(screen.height))
  world.resize(width / height, clear: Strip {
    top: screen.top / height,
    bottom: screen.bottom / height,
  })
}

fn Screen.shows(self, world: World, point: Vec2) -> Bool {
  pixel = world.camera.to_window(point) * @window()
  0 < pixel.x < @window().x and @top < pixel.y < @bottom
}

// The nearest pixel to the ground at someone's feet.
fn Screen.pixel_under(self, world: World, kind: figure.Kind) -> Vec2 {
  (world.camera.to_window(figure_of(world, kind).foot) * @window()).map(F32.round)
}

// Each candidate as they're drawn, however they're tilted, with their shadow and their ring's
// middle.
fn Screen.shows_candidates(self, world: World) -> Bool {
  boost = figure.boost(world.camera.view())
  Camp.all.all(side => {
    hopeful = candidate_of(world, side)
    waist = hopeful.foot + figure.waist * boost - vec2(0, hopeful.lift)
    body = [vec2(0, -9), vec2(-4, 5), vec2(4, 5)].map(
      point => waist + point.rotate(direction(hopeful.tilt)) * vec2(hopeful.facing, 1) * boost
    )
    ground = [hopeful.foot + vec2(0, 2) * boost, world.election.whereabouts(side)]
    (body + ground).all(point => @shows(world, point))
  })
}

test "in any town, the opening view has both candidates whole, below the panels" (seed: u32) {
  set_time_limit(120s)
  vote = Election(seed, votes: 1)
  for screen in opening_screens {
    window = screen.window()
    var world = World(vote)
    world.resize(window.x / window.y)
    for _ in 0..50 {
      size = 15 * figure.boost(world.camera.view())
      for side in Camp.all {
        top = world.camera.to_window(candidate_of(world, side).foot - vec2(0, size)) * window
        expect top.y > screen.top + opening_gap and 20 < top.x < window.x - 20
      }

      world.advance(100)
    }
  }
}

// One race is watched on every screen at once. Now and then the windows change, or the view is
// thrown somewhere else before Race is chosen again.
test "the Race view has both candidates in sight on any screen, and closes in when they're near" {
  set_time_limit(10m)
  seed = u32(each(0..6))
  lulled = [none, some(Camp.rhubarb), some(Camp.custard)][seed % 3]
  var rng = random.new(seed), world = World(Election(seed, votes: 3000))
  var cameras = Screen.all.map(_ => world.camera), due: F32 = 10, last_apart: F32 = 5
  world.obey(:toggle_lullaby)
  while world.election.ending() is none {
    if world.seconds() > 20 and rng.chance(0.01) {
      (x, y) = rng.float32_pair()
      rng.shuffle(edit cameras)
      cameras[0].pan_and_zoom(vec2(x, y), vec2(y, x) - 0.5, F32(rng.float() * 20 + 0.1))
      (due, last_apart) = (world.seconds() + 2, world.seconds())
    }

    gap = world.election.whereabouts(:rhubarb) - world.election.whereabouts(:custard)
    if gap.length() > 20 { last_apart = world.seconds() }
    for k, screen in Screen.all {
      world.camera = cameras[k]
      show_on(edit world, screen)
      world.aim_camera(0.1)
      cameras[k] = world.camera
      if world.seconds() + 0.1 >= due { expect screen.shows_candidates(world) }
      if world.seconds() > last_apart + 3 {
        size = world.camera.view().size
        expect min(size.x, size.y) < 260
      }
    }

    play_frame(edit world, drumming_on: if world.seconds() > 12 { lulled } else { none }, gap: 1000)
  }
}

test "the Race view frames town 7 to the pixel, in the race and at the swearing-in" {
  set_time_limit(4m)
  var world = World(Election(7, votes: 3000))
  screen = Screen.laptop
  show_on(edit world, screen)
  run_for(edit world, 600)
  expect world.camera.view().size.x.round() == 304
  expect screen.pixel_under(world, :rhubarb) == vec2(508, 459)
  expect screen.pixel_under(world, :custard) == vec2(500, 288)

  run_for(edit world, 1150)
  expect world.camera.view().size.x.round() == 192
  expect screen.pixel_under(world, :rhubarb) == vec2(480, 270)
}

test "a drummer who keeps time is in sight too, from any corner of town" {
  set_time_limit(120s)
  screen = each(Screen.all)
  var world = small_world()
  show_on(edit world, screen)
  world.obey(:toggle(:keeping_time))
  for corner in [vec2(0, 0), vec2(0, 1), vec2(1, 1), vec2(1, 0)] {
    world.drummer.walk_to(corner * plan.size)
    run_for(edit world, 140)
    expect screen.shows(world, world.drummer.at) and screen.shows_candidates(world)
  }
}

test "town 19's leader is in sight on a phone, however long the lead" {
  set_time_limit(10m)
  var world = World(Election(19))
  show_on(edit world, Screen.phone)
  run_for(edit world, 1300)
  expect world.report().crier.starts_with("Uncle Monty Dollop leads")
    and Screen.phone.shows_candidates(world)
}

test "on a phone, I can tap a lullaby at a candidate's feet for the whole race" {
  set_time_limit(10m)
  var world = World(Election(6, votes: 3000))
  show_on(edit world, Screen.phone)
  world.obey(:toggle_lullaby)
  while world.election.ending() is none {
    if world.seconds() >= 10 { expect Screen.phone.shows_candidates(world) }
    if world.election.crowd.now % 1000 == 0 {
      tap(edit world, place: world.camera.to_window(candidate_of(world, :rhubarb).foot))
    }

    world.advance(100)
  }

  expect world.election.race.outcome() == some(:won(:custard))
}
