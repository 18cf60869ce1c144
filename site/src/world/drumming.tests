import ../helpers/racing { last_beat, run_for, small_world, tap }

test "keeping time repeats the last tempo, and a tap doesn't upset it" {
  var world = small_world()
  world.obey(:beat)
  run_for(edit world, 6)
  world.obey(:beat)
  world.obey(:toggle(:keeping_time))
  run_for(edit world, 11)
  tap(edit world)
  run_for(edit world, 10)
  expect last_beat(world) == some((2400, 600))
}

test "keeping time remembers the tempo while a hand moves to the button" {
  var world = small_world()
  world.obey(:beat)
  run_for(edit world, 5)
  world.obey(:beat)
  run_for(edit world, 16)
  world.obey(:toggle(:keeping_time))
  run_for(edit world, 11)
  expect last_beat(world) == some((3120, 500))
}

test "keeping time remembers the tempo after a tap to walk somewhere" {
  var world = small_world()
  world.obey(:beat)
  run_for(edit world, 5)
  world.obey(:beat)
  run_for(edit world, 30)
  tap(edit world)
  world.obey(:toggle(:keeping_time))
  run_for(edit world, 11)
  expect last_beat(world) == some((4500, 500))
}

test "a drum that's been put down is silent, even if the town is dragged about" {
  var world = small_world()
  world.obey(:toggle(:keeping_time))
  world.obey(:toggle(:napping))
  world.obey(:touch(vec2(0.5, 0.5)))
  run_for(edit world, 20)
  expect last_beat(world) is none

  world.obey(:beat)
  expect world.drummer.mood == :ready and last_beat(world) is not none
}

test "a beat keeps the reach that it was struck with, however it's played" {
  (is_soft, is_tapped) = (each(true, false), each(true, false))
  var world = small_world()
  if is_soft { world.obey(:toggle_lullaby) }
  world.obey(if is_tapped { :touch(vec2(0.5, 0.5)) } else { :beat })
  world.obey(:toggle_lullaby)
  if is_tapped { world.obey(:tap(vec2(0.5, 0.5))) }
  world.advance(20)
  expect world.election.drum.last?.volume.reach == (if is_soft { 8 } else { 34 })
  expect world.take_noises() == [if is_soft { :soft_drum } else { :drum }]
}

test "keeping time plays each beat as the lullaby's button then stands" {
  var world = small_world()
  world.obey(:toggle(:keeping_time))
  for volume in [Volume.loud, :soft, :loud] {
    run_for(edit world, 8)
    expect world.election.drum.last?.volume == volume
    world.obey(:toggle_lullaby)
    expect world.election.drum.last?.volume == volume
  }
}

test "switching the lullaby plays no beat, leaves the drum down, and lasts into the next town" {
  var world = small_world()
  world.obey(:toggle(:napping))
  world.obey(:toggle_lullaby)
  expect last_beat(world) is none and world.take_noises() == [] and world.drummer.mood == :napping
  expect world.next_town(200).drummer.volume == :soft
}

test "the tempo shows for three seconds after a flourish, a long tap or a beat that's kept" {
  var world = small_world()
  expect world.report().tempo is none
  world.obey(:beat)
  run_for(edit world, 7)
  world.obey(:beat)
  run_for(edit world, 3)
  match each(0..3) {
    0 => world.obey(:beat)
    1 => tap(edit world, tenths: 20)
    else => {
      world.obey(:toggle(:keeping_time))
      run_for(edit world, 4)
      world.obey(:toggle(:napping))
    }
  }

  run_for(edit world, 29)
  expect world.report().tempo == 86
  run_for(edit world, 1)
  expect world.report().tempo is none
}
