// Everyone who voted. The crowd keeps its rules whatever moves are chosen for it.
import ./camp { Camp }
import ./drum { Beat }
import ./race { Thump }
import ./spot { Spot }
import ./voter { Ability, Move, Voter }

// The crowd moves on by this many milliseconds at a time.
pub const tick = 20

// Landings make one thump if they're within this many milliseconds, and this near the candidate.
pub const together = 120
pub const thump_reach = 22

// A place in the line-up, and the wait before the first landing there.
pub data Start { at: Spot, delay: Size }

// Voters enter in twos, one from each camp, which is what keeps the camps equal.
pub data Pair { ability: Ability, rhubarb: Start, custard: Start }

// Which voter holds each spot.
pub type Floor { holders: List<Size?> } where holders.size == spot.count

pub fn Floor.is_free(self, at: Spot) -> Bool { @holders[at.index()] is none }

pub type Crowd { pub readonly voters: List<Voter>, floor: Floor, pub readonly now: Int = 0 }

// It's a bug to start two voters on one spot.
pub fn Crowd.new(pairs: [Pair]) -> Crowd {
  var voters = List<Voter>()
  for pair in pairs {
    voters.push(Voter(:rhubarb, pair.ability, pair.rhubarb.at, pair.rhubarb.delay))
    voters.push(Voter(:custard, pair.ability, pair.custard.at, pair.custard.delay))
  }

  var holders = List<Size?>.filled(spot.count, none)
  for id, person in voters {
    if holders[person.at.index()] is not none { panic("two voters start on one spot") }
    holders[person.at.index()] = id
  }

  Crowd { voters, floor: Floor { holders } }
}

// Moves on by a tick. Only the few who come down in that time have anything to do, and `choose`
// is shown each of them, with their neighbors.
pub fn Crowd.advance(edit self, beat: Beat?, choose: fn(Voter, [read Voter], Floor) -> Move) {
  @now += tick
  for id in 0..@voters.size {
    if @voters[id].until > @now { continue }
    var person = @voters[id]
    @floor.holders[person.at.index()] = none
    neighbors = around(@voters, @floor, person.at, voter.neighborhood)
    var move = choose(person, neighbors, @floor)
    if move is :hop(to) and not @floor.is_free(to) { move = :hop(person.at) }
    person.carry_on(move, neighbors, beat)
    @floor.holders[person.at.index()] = id
    @voters[id] = person
  }
}

pub fn Crowd.thump(self, side: Camp, candidate: Spot) -> Thump {
  near = around(@voters, @floor, candidate, thump_reach)
  Thump {
    near: near.count(person => person.camp == side),
    landed: near.count(person => person.camp == side and person.has_landed_after(@now - together)),
  }
}

fn around(voters: [Voter], floor: Floor, center: Spot, reach: u8) -> List<read Voter> {
  var found = List<read Voter>()
  for y in max(center.y - reach, 0)..=min(center.y + reach, spot.rows - 1) {
    for x in max(center.x - reach, 0)..=min(center.x + reach, spot.columns - 1) {
      at = Spot { x, y }
      if at.is_within(reach, center) and floor.holders[at.index()] is some(id) {
        found.push(voters[id])
      }
    }
  }

  found
}
