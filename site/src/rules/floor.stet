// Who holds each spot, and what a neighbor can tell of them. Over fifty thousand voters land and
// look around each second, so this is kept in flat lists of numbers, which a page reads quickly.
import ./camp { Camp }
import ./rhythm { Murmur }
import ./spot { Spot }
import ./voter { Voter }

part proofs/floor

// A neighbor is anyone within this many spots.
pub const neighborhood = 4

// People mind their own side more, but can't help hearing the other.
const ally_loudness = 3
const rival_loudness = 2

type Sight = nobody | heap | rhubarb | custard

// The sum of some neighbors' offsets, which points to where most of them are.
pub data Lean { x: i32 = 0, y: i32 = 0 }

// `underfoot` counts the fallen who are near enough to trip over.
pub data Neighbors {
  murmur: Murmur = Murmur.silence(),
  count: i32 = 0,
  underfoot: i32 = 0,
  everyone: Lean = Lean {},
  allies: Lean = Lean {},
}

// `landings` has the low bits of each time, which is enough to compare two that are close.
pub type Floor {
  pub readonly holders: List<Size?>,
  sights: List<Sight>,
  landings: List<i16>,
  periods: List<rhythm.Period>,
  zeals: List<rhythm.Zeal>,
} where holders.size == sights.size == landings.size == periods.size == zeals.size == spot.count
  claim every k, sight in @sights { (sight == :nobody) == (@holders[k] is none) }

// Whether this voter holds their spot, and the lists are up to date about them.
pub spec fn Floor.shows(self, id: Int, person: Voter) -> Bool {
  k = person.at.index()
  @holders[k] is some(holder)
    and holder == id
    and @sights[k] == (if person.posture == :fallen { Sight.heap } else { sight_of(person.camp) })
    and @landings[k] == i16.wrap(person.until)
    and @periods[k] == person.rhythm.period
    and @zeals[k] == person.rhythm.zeal
}

// Whether it shows just these voters, apart from any who is at `gap`.
pub spec fn Floor.shows_all_but(self, gap: Spot, voters: [Voter]) -> Bool {
  @is_free(gap)
    and (every id, person in voters { person.at == gap or @shows(id, person) })
    and every k, holder in @holders {
      if holder is some(id) { id < voters.size and voters[id].at.index() == k }
    }
}

pub fn Floor.new() -> Floor {
  Floor {
    holders: List.filled(spot.count, none),
    sights: List.filled(spot.count, :nobody),
    landings: List.filled(spot.count, 0),
    periods: List.filled(spot.count, rhythm.usual_period),
    zeals: List.filled(spot.count, 0),
  }
}

pub fn Floor.is_free(self, at: Spot) -> Bool { @holders[at.index()] is none }

pub fn Floor.vacate(edit self, at: Spot) {
  (@holders[at.index()], @sights[at.index()]) = (none, :nobody)
}

pub fn Floor.put(edit self, id: Size, person: Voter) {
  k = person.at.index()
  @holders[k] = id
  @sights[k] = if person.posture == :fallen { :heap } else { sight_of(person.camp) }
  @landings[k] = i16.wrap(person.until)
  (@periods[k], @zeals[k]) = (person.rhythm.period, person.rhythm.zeal)
}

fn sight_of(side: Camp) -> Sight {
  if side == :rhubarb { :rhubarb } else { :custard }
}

// Nobody in the neighborhood is on their feet, whatever goes on beyond it.
spec fn Floor.is_quiet_around(self, at: Spot) -> Bool {
  every k, sight in @sights {
    (across, down) = (k % spot.columns - at.x, k / spot.columns - at.y)
    across * across + down * down > neighborhood * neighborhood or sight is :nobody | :heap
  }
}

// Each number in a Neighbors is a total, to which every neighbor adds something.
pub type Sense =
  | count
  | underfoot
  | everyone_x
  | everyone_y
  | allies_x
  | allies_y
  | loudness
  | nudge
  | period
  | zeal

pub spec fn Neighbors.total(self, sense: Sense) -> Int {
  match sense {
    :count => @count
    :underfoot => @underfoot
    :everyone_x => @everyone.x
    :everyone_y => @everyone.y
    :allies_x => @allies.x
    :allies_y => @allies.y
    :loudness => @murmur.loudness
    :nudge => @murmur.nudge
    :period => @murmur.period
    :zeal => @murmur.zeal
  }
}

// Someone of this side, who lands at this spot and time.
pub spec data Listener { at: Spot, side: Camp, time: i16 }

// What `other` adds. It asks whether the two are on the same side, and never which side that is.
pub spec fn Listener.impression(self, other: Voter, sense: Sense) -> Int {
  if other.at == @at or not other.at.is_within(neighborhood, @at) { return 0 }
  (across, down, period) = (other.at.x - @at.x, other.at.y - @at.y, other.rhythm.period)
  is_fallen = other.posture == :fallen
  is_ally = other.camp == @side and not is_fallen
  loudness = if is_fallen { 0 } else if is_ally { ally_loudness } else { rival_loudness }
  gap = rhythm.nearest_beat(i16.wrap(other.until) -% @time, period)
  match sense {
    :count => 1
    :underfoot => Int(is_fallen and other.at.is_within(2, @at))
    :everyone_x => across
    :everyone_y => down
    :allies_x => if is_ally { across } else { 0 }
    :allies_y => if is_ally { down } else { 0 }
    :loudness => loudness
    :nudge => loudness * rhythm.nudge(gap, period)
    :period => loudness * period
    :zeal => loudness * other.rhythm.zeal
  }
}

pub spec fn Listener.finds(self, found: Neighbors, voters: [Voter]) -> Bool {
  every sense: Sense {
    found.total(sense) == voters.sum(other => @impression(other, sense))
  }
}

// If everyone changed sides, everyone would find just what they did before.
pub proof fn both_camps_hear_alike(ear: Listener, found: Neighbors, voters: [Voter]) {
  claim ear.finds(found, voters) == Listener { ..ear, side: ear.side.rival() }.finds(
    found,
    voters.map(other => other.turncoat()),
  )
}

// What someone of this side finds around them, on landing at this time.
pub fn Floor.around(self, at: Spot, side: Camp, time: Int) -> Neighbors {
  spec ear = Listener { at, side, time: i16.wrap(time) }
  claim if @is_quiet_around(at) { result.murmur == Murmur.silence() }
  claim every voters: List<Voter> {
    if @shows_all_but(at, voters) { ear.finds(result, voters) }
  }

  var found = Neighbors {}
  (ally, now) = (sight_of(side), i16.wrap(time))
  for down in max(-neighborhood, -at.y)..min(neighborhood + 1, spot.rows - at.y) {
    invariant if @is_quiet_around(at) { found.murmur == Murmur.silence() }
    invariant @is_scanned_to(0, at.y + down, ear, found)

    for across in max(-neighborhood, -at.x)..min(neighborhood + 1, spot.columns - at.x) {
      invariant @is_scanned_to(at.x + across, at.y + down, ear, found)

      spec next = Spot { x: at.x + across, y: at.y + down }
      spec before = found
      k = (at.y + down) * spot.columns + at.x + across
      (sight, distance) = (@sights[k], across * across + down * down)
      if sight == :nobody or distance > neighborhood * neighborhood {
        proof scan_passes(self, next, ear, found, found)
        continue
      }

      found.count += 1
      found.everyone.add(i32(across), i32(down))
      if sight == ally { found.allies.add(i32(across), i32(down)) }
      if sight != :heap {
        prove k % spot.columns - at.x == across and k / spot.columns - at.y == down
        loudness: u8 = if sight == ally { ally_loudness } else { rival_loudness }
        found.murmur.hear(@landings[k] -% now, @periods[k], @zeals[k], loudness)
      } else if distance <= 4 {
        found.underfoot += 1
      }

      proof scan_passes(self, next, ear, before, found)
    }
  }

  found
}

fn Lean.add(edit self, across: i32, down: i32) {
  @x += across
  @y += down
}
