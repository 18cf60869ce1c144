// How a rhythm is caught. Nobody can change their mind in midair, so it all happens on landing: a
// voter listens, and makes the next hop a little longer or shorter. Times are in milliseconds.

pub const quickest = 420
pub const slowest = 1000
pub const usual_period = 720
pub const full_zeal = 1000

// The time from one landing to the next.
pub type Period = i16 where quickest <= it <= slowest

// A single hop can be well short of the period or over it, to fall in with a beat.
pub type HopTime = Int where 250 <= it <= 1400

// How much of a rhythm came from the drum. It fades as it's passed on.
pub type Zeal = i16 where 0 <= it <= full_zeal

pub data Rhythm { period: Period, zeal: Zeal = 0 }

// All that a voter hears as they land. The other fields are sums that are weighted by loudness.
pub type Murmur {
  pub readonly loudness: i32 = 0,
  pub readonly nudge: i32 = 0,
  pub readonly period: i32 = 0,
  pub readonly zeal: i32 = 0,
}

pub fn Murmur.silence() -> Murmur { Murmur {} }

// Adds a neighbor who has a beat `offset` after the listener's landing, or before it if negative.
pub fn Murmur.hear(edit self, offset: i16, period: Period, zeal: Zeal, loudness: u8) {
  @add(nudge(nearest_beat(offset, period), period), period, zeal, loudness)
}

// There's no mistaking the drum, so a voter aims straight for its nearest beat.
pub fn Murmur.hear_drum(edit self, offset: i16, period: Period, loudness: u8) {
  @add(nearest_beat(offset, period), period, full_zeal, loudness)
}

fn Murmur.add(edit self, shift: i32, period: Period, zeal: Zeal, loudness: u8) {
  @loudness += loudness
  @nudge += shift * loudness
  @period += i32(period) * loudness
  @zeal += i32(zeal) * loudness
}

// The offset of whichever beat of a steady rhythm is nearest to now.
pub fn nearest_beat(offset: i16, period: Period) -> i32 {
  claim 2 * result.abs() <= period

  (i32(offset) + period / 2).floor_mod(period) - period / 2
}

// A neighbor's beat pulls a voter toward it, unless it's so far off that it could be early or late.
// But being out of step also flusters people into hurrying, and that's what winds up the spirals.
pub fn nudge(gap: i32, period: Period) -> i32 {
  pull = if gap < 0 { -min(-gap, period / 2 + gap) } else { min(gap, period / 2 - gap) }
  fluster = min(gap * gap / 220, 180)
  pull / 2 - fluster
}

// On average, that takes this much off a hop among neighbors who are all out of step.
pub const rabble_hurry = 117

// Returns the voter's new rhythm and the length of their next hop. `natural` is the period that
// they drift back to by themselves.
pub fn Rhythm.follow(self, heard: Murmur, natural: Period) -> (Rhythm, HopTime) {
  total = heard.loudness + 1
  shared = (heard.period + @period + total / 2) / total
  period = i16(((15 * shared + natural + 8) / 16).clamp(quickest, slowest))
  zeal = i16(((heard.zeal + @zeal) / total * 15 / 16).clamp(0, full_zeal))
  (Rhythm { period, zeal }, (period + heard.nudge / total).clamp(250, 1400))
}
