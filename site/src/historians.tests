import clock
import ./election/election { Election }
import ./helpers/racing { race_to_finish }

// It moves on by `step` microseconds each time that it's read, as if a tick took that long.
data BusyClock { step: Int, micros: Int = 0 }

BusyClock is Clock {
  fn now(self) -> Moment { panic("the date is no use for timing") }

  fn monotonic(self) -> MonotonicTime { clock.any_tick(@micros / 1000) }

  fn monotonic_micros(edit self) -> Int {
    @micros += @step
    @micros
  }
}

fn ticks_counted(edit world: World, last_frame: F32, micros_a_tick: Int) -> Int {
  before = world.ghosts?.election.crowd.now else panic("there are no ghosts")
  with Clock = BusyClock { step: micros_a_tick } { count(edit world, last_frame) }
  ((world.ghosts?.election.crowd.now else panic("the ghosts have gone")) - before) / 20
}

test "the historians wait for the finish, and then take half of each frame until they're done" {
  set_time_limit(4m)
  var world = World(Election(7, votes: 3000))
  world.obey(:beat)
  expect ticks_counted(edit world, 16, micros_a_tick: 100) == 0

  race_to_finish(edit world, drumming_on: :custard)
  expect ticks_counted(edit world, 16, micros_a_tick: 100) == 80
  expect ticks_counted(edit world, 16, micros_a_tick: 30_000) == 1
  expect ticks_counted(edit world, 16, micros_a_tick: 0) == 10
  expect ticks_counted(edit world, 100, micros_a_tick: 1000) == 16
  expect ticks_counted(edit world, 16, micros_a_tick: 1) < 4000 and not world.is_counting()
}
