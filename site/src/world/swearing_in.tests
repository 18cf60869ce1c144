import ../helpers/racing {
  await_verdict, has_ghosts, last_beat, play_frame, race_to_finish, run_for,
}

test "the winner is sworn in, and then it's time for the next town" {
  set_time_limit(240s)
  var world = World(Election(3, votes: 3000))
  for _ in 0..6000 {
    if world.election.race.outcome() is none { world.advance(100) }
  }

  some(:won(side)) = world.election.race.outcome() else panic("nobody won")
  run_for(edit world, 45)
  expect world.report().crier
    .starts_with("{world.crier.names.candidate(side)} wins for {side.label}")
  on_steps = world.figures().filter(it => (it.foot - world.steps()).length() < 0.01)
  expect on_steps.map(it => it.kind.name) == [side.name] and world.leaving_for is none

  run_for(edit world, 330)
  expect world.report().crier.starts_with("Word comes from the next town")
    and world.leaving_for is none
  run_for(edit world, 10)
  expect world.leaving_for == :next_town
}

test "with no winner, the goose goes under the hat" {
  cast = ceremony.figures(none, vec2(50, 50), 18)
  expect cast.map(it => (it.kind, it.foot.x)) == [(:goose, 50), (:hat, 50)] and cast[1].lift < 2
}

test "with no beat before the finish there are no ghosts, and I slept through it" {
  set_time_limit(10m)
  (votes, time) = each((3000, "162.9 s"), (20_000, "250.4 s"))
  var world = World(Election(7, votes))
  world.obey(:touch(vec2(0.5, 0.5)))  // It only becomes a beat once the race is over.
  race_to_finish(edit world)
  world.obey(:tap(vec2(0.5, 0.5)))
  run_for(edit world, 10)
  world.obey(:beat)
  expect last_beat(world) is not none and world.report().ghosts is none and not has_ghosts(world)
  expect await_verdict(edit world)
    == "You slept through it. Rhubarb won in {time}, with you or without you."
  expect world.report().score == Score { swung: 0, towns: 1 }
  expect news.stopwatch(world.report().stopwatch) == time and 24.9 < world.ceremony.seconds < 25.2
}

test "at full size, the town goes on while the historians count, and then waits for the verdict" {
  set_time_limit(15m)
  var world = World(Election(7))
  race_to_finish(edit world, drumming_on: :custard)
  for _ in 0..450 { play_frame(edit world) }
  expect world.report().crier == "Did you swing it? The historians are still counting."
  expect world.next_town(200).report().score is none
  expect world.election.crowd.voters.any(it => it.since > world.election.crowd.now - 20)

  said = await_verdict(edit world)
  expect said.contains("Without you, Rhubarb would have won") and said.ends_with("in 250.4 s.")
  for _ in 0..79 { play_frame(edit world) }
  expect world.report().crier == said and world.leaving_for is none
  for _ in 0..53 { play_frame(edit world) }
  expect world.leaving_for == :next_town
}
