// The town drum. It knows nothing of camps, so it's as loud for one side as for the other.
import ./rhythm { Period }
import ./spot { Spot }

pub const earshot = 34

// After this many milliseconds, a beat is forgotten.
pub const memory = 1100

pub data Beat { at: Spot, time: Int, period: Period }

pub type Drum { pub readonly last: Beat? = none }

pub fn Drum.new() -> Drum { Drum {} }

fn Drum.tempo(self) -> Period { @last?.period else rhythm.usual_period }

// A tap that comes too soon for anyone to hop to is only a flourish, and leaves the beat as it is.
pub fn Drum.strike(edit self, at: Spot, time: Int) {
  // The drum never takes up a tempo that wasn't played on it.
  claim if old @last is some(before) {
    @last is some(after)
      and [Int(before.period), time - before.time, (time - before.time) / 2].has(after.period)
  }

  gap = if @last is some(last) { time - last.time } else { rhythm.usual_period }
  if gap < rhythm.quickest { return }

  // People hop twice to each beat of a slow drummer, and a pause is no tempo at all.
  period = Period.of(gap) else Period.of(gap / 2) else @tempo()
  @last = Beat { at, time, period }
}

// A beat in the last tempo, however long ago that was.
pub fn Drum.repeat(edit self, at: Spot, time: Int) { @last = Beat { at, time, period: @tempo() } }

// Whether it's time for another beat, to keep the tempo of the last.
pub fn Drum.is_due(self, now: Int) -> Bool {
  last = @last else return true
  now - last.time >= last.period
}

// Close up, the drum drowns out a voter's neighbors, who come to about 70 in all.
pub fn Beat.loudness(self, listener: Spot, now: Int) -> u8 {
  claim (result > 0) == (listener.is_within(earshot, @at) and now - @time <= memory)

  spare = earshot * earshot - listener.squared_distance(@at)
  if spare < 0 or now - @time > memory { 0 } else { u8(1 + spare / 6) }
}
