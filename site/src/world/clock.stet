// The clock. A frame moves the election on by whole ticks, and all the rest by the time that it
// took.
part of world

import ../rules/crowd

// A hidden tab gets no frames, and a slow machine few, so no frame counts for more than this.
const longest_frame = 100.0

pub fn World.seconds(self) -> F32 { (F32(@election.crowd.now) + @unspent) / 1000 }

pub fn World.advance(edit self, milliseconds: F32) {
  claim crowd.are_same_people(old @election.crowd.voters, @election.crowd.voters)
  claim every side: Camp {
    @election.race.paces(side) >= (old @election.race).paces(side)
  }

  // The drum never plays by itself, unless it's been asked to keep time.
  claim if old @drummer.mood != :keeping_time { @election.drum == old @election.drum }

  // Then the real race is just stepped, whatever the ghosts do and however long the frame was.
  claim if old @drummer.mood != :keeping_time {
    identical((old @election).left_until(@election.crowd.now), some(@election))
  }

  // Nor is the drum picked up as time goes by, unless a key is walking the drummer.
  claim if not old @drummer.is_steered() { @drummer.mood == old @drummer.mood }

  passed = milliseconds.clamp(0, longest_frame)
  @unspent += passed
  while @unspent >= crowd.tick {
    invariant if old @drummer.mood != :keeping_time { @election.drum == old @election.drum }
    invariant if old @drummer.mood != :keeping_time {
      identical((old @election).left_until(@election.crowd.now), some(@election))
    }

    invariant if old @ghosts is none and @ghosts is not none { not @election.is_left_alone() }

    @tick()
    @unspent -= crowd.tick
  }

  for side in Camp.all {
    takes_off = @candidates.advance(side, @election.race, passed / 1000)
    if takes_off { @noises.push(:bounce(side)) }
  }

  if edit @ghosts is some(other) { other.bounce_along(passed / 1000) }
  @drummer.advance(passed / 1000)
  @hold_ceremony(passed / 1000)
  @aim_camera(passed / 1000)
}

fn World.tick(edit self) {
  // The real race takes its own step, which the ghosts have no part in.
  claim election.stepped(old @election) is some(alone)
    and identical(@election.crowd, alone.crowd)
    and @election.race == alone.race
    and (old @drummer.mood == :keeping_time or identical(@election, alone))

  @crier.follow_race(@election)
  if @election.race.outcome() is none and edit @ghosts is some(other) { other.keep_up() }
  prove if @ghosts is some(other) { other.election.is_left_alone_since(@start) }
  @election.step()
  prove if @election.is_left_alone() { @election.is_left_alone_since(@start) }
  @keep_time()
}

// The noises that have been made since this was last called.
pub fn World.take_noises(edit self) -> List<Noise> { replace(edit @noises, []) }
