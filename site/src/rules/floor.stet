// Who holds each spot, and what a neighbor can tell of them. Over fifty thousand voters land and
// look around each second, so this is kept in flat lists of numbers, which a page reads quickly.
import ./camp { Camp }
import ./rhythm { Murmur }
import ./spot { Spot }
import ./voter { Voter }

// A neighbor is anyone within this many spots.
pub const neighborhood = 4

// People mind their own side more, but can't help hearing the other.
const ally_loudness = 3
const rival_loudness = 2

type Sight = nobody | heap | rhubarb | custard

// The sum of some neighbors' offsets, which points to where most of them are.
pub data Lean { x: i32 = 0, y: i32 = 0 }

// `underfoot` counts the fallen who are near enough to trip over.
pub data Neighbors {
  murmur: Murmur = Murmur.silence(),
  count: i32 = 0,
  underfoot: i32 = 0,
  everyone: Lean = Lean {},
  allies: Lean = Lean {},
}

// `landings` has the low bits of each time, which is enough to compare two that are close.
pub type Floor {
  pub readonly holders: List<Size?>,
  sights: List<Sight>,
  landings: List<i16>,
  periods: List<rhythm.Period>,
  zeals: List<rhythm.Zeal>,
} where holders.size == sights.size == landings.size == periods.size == zeals.size == spot.count
  claim every k, sight in @sights { (sight == :nobody) == (@holders[k] is none) }

pub fn Floor.new() -> Floor {
  Floor {
    holders: List.filled(spot.count, none),
    sights: List.filled(spot.count, :nobody),
    landings: List.filled(spot.count, 0),
    periods: List.filled(spot.count, rhythm.usual_period),
    zeals: List.filled(spot.count, 0),
  }
}

pub fn Floor.is_free(self, at: Spot) -> Bool { @holders[at.index()] is none }

pub fn Floor.vacate(edit self, at: Spot) {
  (@holders[at.index()], @sights[at.index()]) = (none, :nobody)
}

pub fn Floor.put(edit self, id: Size, person: Voter) {
  k = person.at.index()
  @holders[k] = id
  @sights[k] = if person.posture == :fallen { :heap } else { sight_of(person.camp) }
  @landings[k] = i16.wrap(person.until)
  (@periods[k], @zeals[k]) = (person.rhythm.period, person.rhythm.zeal)
}

fn sight_of(side: Camp) -> Sight {
  if side == :rhubarb { :rhubarb } else { :custard }
}

// Nobody in the neighborhood is on their feet, whatever goes on beyond it.
spec fn Floor.is_quiet_around(self, at: Spot) -> Bool {
  every k, sight in @sights {
    (across, down) = (k % spot.columns - at.x, k / spot.columns - at.y)
    across * across + down * down > neighborhood * neighborhood or sight is :nobody | :heap
  }
}

// What someone of this side finds around them, on landing at this time.
pub fn Floor.around(self, at: Spot, side: Camp, time: Int) -> Neighbors {
  claim if @is_quiet_around(at) { result.murmur == Murmur.silence() }

  var found = Neighbors {}
  (ally, now) = (sight_of(side), i16.wrap(time))
  for down in max(-neighborhood, -at.y)..=min(neighborhood, spot.rows - 1 - at.y) {
    invariant if @is_quiet_around(at) { found.murmur == Murmur.silence() }

    for across in max(-neighborhood, -at.x)..=min(neighborhood, spot.columns - 1 - at.x) {
      k = (at.y + down) * spot.columns + at.x + across
      (sight, distance) = (@sights[k], across * across + down * down)
      if sight == :nobody or distance > neighborhood * neighborhood { continue }
      found.count += 1
      found.everyone.add(i32(across), i32(down))
      if sight == ally { found.allies.add(i32(across), i32(down)) }
      if sight != :heap {
        prove k % spot.columns - at.x == across and k / spot.columns - at.y == down
        loudness: u8 = if sight == ally { ally_loudness } else { rival_loudness }
        found.murmur.hear(@landings[k] -% now, @periods[k], @zeals[k], loudness)
      } else if distance <= 4 {
        found.underfoot += 1
      }
    }
  }

  found
}

fn Lean.add(edit self, across: i32, down: i32) {
  @x += across
  @y += down
}
