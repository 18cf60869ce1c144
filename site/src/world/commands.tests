import ../helpers/racing { last_beat, run_for, small_world, tap }

test "the drummer walks to a tap, and the drum is heard from where they are" {
  var world = small_world()
  world.obey(:toggle(:napping))  // So this tap only picks the drum up.
  tap(edit world, place: world.camera.to_window(vec2(300.5, 120.5)))
  run_for(edit world, 30)
  expect last_beat(world) is none
  tap(edit world)
  expect world.election.drum.last?.at == nearest_spot(vec2(300, 120))
}

test "the drummer can't be steered off the map" {
  var world = small_world()
  world.obey(:steer(vec2(-1, -1)))
  run_for(edit world, 150)
  expect world.drummer.at == Vec2.zero()
}

test "a tap's beat is timed from when it began, however long it's held" {
  var world = small_world()
  tap(edit world, tenths: 1)
  run_for(edit world, 5)
  tap(edit world, tenths: 3)
  expect last_beat(world) == some((600, 600))
  expect world.take_noises().count(noise => noise == :drum) == 2
}

test "dragging the town about gives the crowd no beat" {
  var world = small_world()
  world.obey(:touch(vec2(0.5, 0.5)))
  run_for(edit world, 1)
  world.obey(:look(vec2(0.5, 0.5), vec2(0.1, 0), 1))
  run_for(edit world, 1)
  expect last_beat(world) is none
}
