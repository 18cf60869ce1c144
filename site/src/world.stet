// Everything that moves, and the clock that moves it.
import ./election/election { Election }
import ./rules/crowd

// A hidden tab gets no frames, and a slow machine few, so no frame counts for more than this.
const longest_frame = 100.0

// `unspent` is the milliseconds that have passed since the last tick.
pub type World { pub readonly election: Election, unspent: F32 = 0 }

pub fn World.new(seed: u32) -> World { World { election: Election(seed) } }

pub fn World.seconds(self) -> F32 { (F32(@election.crowd.now) + @unspent) / 1000 }

pub fn World.advance(edit self, milliseconds: F32) {
  @unspent += min(milliseconds, longest_frame)
  while @unspent >= crowd.tick {
    @election.step()
    @unspent -= crowd.tick
  }
}
