// Helpers for tests that run a world without the page.
import random { Rng }
import shading { Vec2, vec2 }
import ../election/election { Election }
import ../historians
import ../rules/camp { Camp }
import ../world { Command, World, put_drummer }

pub fn small_world() -> World { World(Election(1, votes: 200)) }

pub fn run_for(edit world: World, tenths: Int) {
  for _ in 0..tenths { world.advance(100) }
}

// A frame as the page plays it, with a beat on a candidate's spot if one is due.
pub fn play_frame(edit world: World, drumming_on: Camp? = none, gap: Int = 600) {
  if drumming_on is some(side) and world.election.crowd.now % gap == 0 {
    put_drummer(edit world, world.election.whereabouts(side))
    world.obey(:beat)
  }

  historians.count(edit world, 100)
  world.advance(100)
}

pub fn race_to_finish(edit world: World, drumming_on: Camp? = none, gap: Int = 600) {
  while world.election.ending() is none {
    expect world.seconds() < 1200
    play_frame(edit world, drumming_on, gap)
  }
}

pub fn await_verdict(edit world: World) -> Text {
  while world.verdict is none {
    expect world.ceremony.seconds < 200 and world.leaving_for is none
    play_frame(edit world)
  }

  world.report().crier
}

pub fn tap(edit world: World, tenths: Int = 0, place: Vec2 = vec2(0.5, 0.5)) {
  world.obey(:touch(place))
  run_for(edit world, tenths)
  world.obey(:tap(place))
}

pub fn any_command(edit rng: Rng) -> Command {
  (x, y) = rng.float32_pair()
  commands: List<Command> = [
    :beat,
    :touch(vec2(x, y)),
    :tap(vec2(x, y)),
    :shoo,
    :steer(vec2(x, y) - 0.5),
    :steer(Vec2.zero()),
    :toggle(:keeping_time),
    :toggle(:napping),
    :toggle_lullaby,
    :watch(:you),
  ]
  commands[rng.below(commands.size)]
}

pub fn last_beat(world: World) -> (Int, Int)? {
  beat = try world.election.drum.last
  (beat.time, beat.period)
}

pub fn has_ghosts(world: World) -> Bool { world.figures().any(it => it.is_ghost) }

pub fn are_alike(first: Election, second: Election) -> Bool {
  first.crowd.voters == second.crowd.voters
    and first.race == second.race
    and first.stopwatch == second.stopwatch
}
