import random
import ../helpers/racing {
  any_command, are_alike, await_verdict, has_ghosts, last_beat, play_frame, race_to_finish, run_for,
}

test "whatever is played, at any frame rate, the ghosts run the race that's left alone" {
  set_time_limit(4m)
  seed = each(0..6)
  var rng = random.new(u32(seed)), world = World(Election(u32(seed), votes: 1500))
  var asleep = copy world
  asleep.obey(:toggle(:napping))
  for _ in 0..400 {
    if rng.chance(0.2) { world.obey(any_command(edit rng)) }
    frame = F32(rng.float() * 130)
    world.advance(frame)
    asleep.advance(frame)
    ghosts = world.figures().filter(it => it.is_ghost).map(it => Figure { ..it, is_ghost: false })
    expect ghosts.is_empty() == (last_beat(world) is none and world.election.flights.is_empty())
    if world.ghosts is some(other) {
      expect are_alike(other.election, asleep.election)
      expect world.report().ghosts == asleep.election.race
      expect ghosts == asleep.candidates.figures(asleep.election, figure.boost(world.camera.view()))
    }
  }

  expect world.ghosts is not none and not are_alike(world.election, asleep.election)
}

test "the ghosts leave the real race just as it would be without them" {
  set_time_limit(120s)
  var world = World(Election(7, votes: 1500)), alone = Election(7, votes: 1500)
  for _ in 0..30 {
    run_for(edit world, 6)
    for _ in 0..30 { alone.step() }
    expect are_alike(world.election, alone)
    world.obey(:beat)
    alone.strike_drum(nearest_spot(world.drummer.at))
  }
}

test "hurrying town 7 along earns no credit, and the ghosts leave for the swearing-in" {
  set_time_limit(4m)
  var world = World(Election(7, votes: 3000))
  for _ in 0..600 { play_frame(edit world, drumming_on: :custard) }
  marks = try world.report().ghosts
  expect Camp.all.map(side => marks.paces(side) / 560) == [32, 23] and has_ghosts(world)

  race_to_finish(edit world, drumming_on: :custard)
  at_finish = world.report().ghosts
  expect not has_ghosts(world)
  expect await_verdict(edit world)
    == "Rhubarb won in 94.8 s. Without you, Rhubarb would have won anyway, in 162.9 s."
  expect world.report().ghosts == at_finish
}

test "a lullaby loses a candidate the race, while the ghosts wait at the end of theirs" {
  set_time_limit(4m)
  var world = World(Election(7, votes: 3000))
  world.obey(:toggle_lullaby)
  for _ in 0..1650 { play_frame(edit world, drumming_on: :rhubarb, gap: 1000) }
  waiting = world.figures().filter(it => it.is_ghost).map(it => it.foot)
  for _ in 0..100 { play_frame(edit world, drumming_on: :rhubarb, gap: 1000) }
  expect world.figures().filter(it => it.is_ghost).map(it => it.foot) == waiting
  expect waiting.size == 2 and world.report().ghosts?.outcome() == some(:won(:rhubarb))

  race_to_finish(edit world, drumming_on: :rhubarb, gap: 1000)
  expect not world.is_counting()
  expect await_verdict(edit world).starts_with("You swung it! Custard won")
}
