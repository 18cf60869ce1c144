// The town drum. It knows nothing of camps, so it's as loud for one side as for the other.
import ./rhythm { Period }
import ./spot { Spot }

// A beat is heard within this many spots.
pub table Volume | reach: u8 {
  loud           | 34
  soft           | 8
}

fn Volume.squared_reach(self) -> Int { Int(@reach) * @reach }

// After this many milliseconds, a beat is forgotten.
pub const memory = 1100

pub data Beat { at: Spot, time: Int, period: Period, volume: Volume = :loud }

pub type Drum { pub readonly last: Beat? = none }

pub fn Drum.new() -> Drum { Drum {} }

fn Drum.tempo(self) -> Period { @last?.period else rhythm.usual_period }

// A tap that comes too soon for anyone to hop to is only a flourish, and leaves the beat as it is.
pub fn Drum.strike(edit self, at: Spot, time: Int, volume: Volume = :loud) {
  // The drum never takes up a tempo that wasn't played on it, but for a slow lullaby's.
  claim if old @last is some(before) {
    played = time - before.time
    slow = if volume == :loud { played / 2 } else { rhythm.slowest }
    @last is some(after) and [Int(before.period), played, slow].has(after.period)
  }

  // A slow lullaby never hurries anyone.
  claim if volume == :soft and old @last is some(before) and 1000 <= time - before.time <= 2000 {
    @last is some(after) and after.period == rhythm.slowest
  }

  // The beat has the place and the reach that it was struck with.
  claim @last is some(after)
    and (self == old self or (after.at, after.time, after.volume) == (at, time, volume))

  gap = if @last is some(last) { time - last.time } else { rhythm.usual_period }
  if gap < rhythm.quickest { return }

  // People hop twice to each beat of a slow drummer, unless it's a lullaby. A pause is no tempo.
  slow = Period.of(gap / 2).map(half => if volume == :loud { half } else { rhythm.slowest })
  period = Period.of(gap) else slow else @tempo()
  @last = Beat { at, time, period, volume }
}

// A beat in the last tempo, however long ago that was.
pub fn Drum.repeat(edit self, at: Spot, time: Int, volume: Volume) {
  @last = Beat { at, time, period: @tempo(), volume }
}

// Whether it's time for another beat, to keep the tempo of the last.
pub fn Drum.is_due(self, now: Int) -> Bool {
  last = @last else return true
  now - last.time >= last.period
}

// The tempo, to the nearest beat a minute.
pub fn Beat.per_minute(self) -> Int { (60_000 + Int(@period) / 2) / @period }

// Close up, the drum drowns out a voter's neighbors, who come to about 70 in all.
pub fn Beat.loudness(self, listener: Spot, now: Int) -> u8 {
  spec reach = if @volume == :soft { u8(8) } else { u8(34) }
  claim (result > 0) == (listener.is_within(reach, @at) and now - @time <= memory)
  claim if listener == @at and now - @time <= memory { result == 193 }

  spare = @volume.squared_reach() - listener.squared_distance(@at)
  if spare < 0 or now - @time > memory { return 0 }

  // A soft beat is a loud one in miniature.
  u8(1 + spare * Volume.loud.squared_reach() / @volume.squared_reach() / 6)
}
