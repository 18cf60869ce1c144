import random
import ../helpers/racing { any_command, play_frame, run_for }

test "a beat makes one noise, and so does each bounce" {
  var world = World(Election(1, votes: 3000))
  world.obey(:beat)
  expect world.take_noises() == [:drum] and world.take_noises() == []

  run_for(edit world, 100)
  noises = world.take_noises()
  for side in Camp.all {
    expect 3 < noises.count(noise => noise == :bounce(side)) < 24
  }
}

test "town 7 left alone makes 271 and 269 bounces, one fanfare and seven honks" {
  set_time_limit(4m)
  var world = World(Election(7, votes: 3000))
  while world.leaving_for is none { play_frame(edit world) }
  noises = world.take_noises()
  kinds = [Noise.bounce(:rhubarb), :bounce(:custard), :fanfare, :honk, :drum, :soft_drum]
  expect kinds.map(kind => noises.count(noise => noise == kind)) == [271, 269, 1, 7, 0, 0]
}

test "a bounce isn't heard again in a frame that takes no time" {
  var world = World(Election(7, votes: 3000))
  while world.take_noises() == [] { world.advance(20) }
  world.advance(0)
  expect world.take_noises() == []
}

test "frames that take no time add no noise, from the starting line to the next town" {
  set_time_limit(4m)
  var rng = random.new(1), world = World(Election(7, votes: 3000)), heard = Set<Noise>()
  while world.leaving_for is none {
    if rng.chance(0.2) { world.obey(any_command(edit rng)) }
    world.count_on()
    world.advance(F32(1 + rng.float() * 130))
    for noise in world.take_noises() { heard.add(noise) }
    world.advance(0)
    expect world.take_noises() == []
  }

  expect heard.size == 6  // That's every noise there is.
}
