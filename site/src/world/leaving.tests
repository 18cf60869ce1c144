import ../helpers/racing {
  are_alike, await_verdict, has_ghosts, last_beat, race_to_finish, run_for,
}

fn swing_town_6() -> World {
  var world = World(Election(6, votes: 3000))
  race_to_finish(edit world, drumming_on: :rhubarb)
  expect world.report().score is none
  expect await_verdict(edit world)
    == "You swung it! Rhubarb won in 105.0 s. Without you, Custard would have won in 186.5 s."
  expect world.report().score == Score { swung: 1, towns: 1 }
  world
}

test "the drummer sleeps on in the next town, until the drum is picked up" {
  var world = World(Election(7, votes: 200))
  world.obey(:beat)
  world.obey(:toggle(:napping))
  world = world.next_town(200)
  run_for(edit world, 20)
  expect world.election.town.seed == 8 and last_beat(world) is none
  expect world.figures().any(it => it.kind == :sleeper)

  world.obey(:beat)
  expect world.drummer.mood == :ready and last_beat(world) == some((2000, 720))
}

test "a swung town stays on my record if I leave its recount before the verdict" {
  set_time_limit(8m)
  var world = swing_town_6().recount(3000)
  race_to_finish(edit world)
  while world.ceremony.seconds < 24.85 { world.advance(100) }
  expect world.verdict is none
  world.obey(:leave(:next_town))
  run_for(edit world, 2)
  expect world.report().score == Score { swung: 1, towns: 1 }

  world = world.next_town(3000)
  race_to_finish(edit world)
  expect await_verdict(edit world).starts_with("You slept through it")
  expect world.report().town == 7 and world.report().score == Score { swung: 1, towns: 2 }
}

test "a recount starts the town from its line-up, and its verdict replaces the last" {
  set_time_limit(8m)
  var world = swing_town_6().recount(3000)
  expect are_alike(world.election, Election(6, votes: 3000))
  expect world.report().stopwatch == 0 and world.report().ghosts is none and not has_ghosts(world)

  race_to_finish(edit world)
  expect await_verdict(edit world)
    == "You slept through it. Custard won in 186.5 s, with you or without you."
  expect world.report().score == Score { swung: 0, towns: 1 }
}
