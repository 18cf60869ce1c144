// Everyone who voted. The crowd keeps its rules whatever moves are chosen for it.
import ./camp { Camp }
import ./drum { Beat }
import ./floor { Floor, Listener, Neighbors }
import ./race { Thump }
import ./spot { Spot }
import ./voter { Ability, Move, Voter }

part proofs/crowd

// The crowd moves on by this many milliseconds at a time.
pub const tick = 20

// Landings make one thump if they're within this many milliseconds, and the hops that they begin
// end this near the candidate.
pub const together = 120
pub const thump_reach = 12

// A place in the line-up, and the wait before the first landing there.
pub data Start { at: Spot, delay: Size }

// Voters enter in twos, one from each camp, which is what keeps the camps equal.
pub data Pair { ability: Ability, rhubarb: Start, custard: Start }

pub type Crowd { pub readonly voters: List<Voter>, floor: Floor, pub readonly now: Int = 0 }
  claim are_paired(@voters)
  claim headcount(@voters, :rhubarb) == headcount(@voters, :custard)
  claim are_seated(@voters, @floor)

  // Nobody is ever overdue, so every fall is over by its `until`.
  claim every person in @voters { person.since <= @now < person.until }

// The voters are Rhubarb and Custard by turns, and the two of each pair have the same ability.
pub spec fn are_paired(voters: [Voter]) -> Bool {
  voters.size % 2 == 0 and every id, person in voters {
    (person.camp == :rhubarb) == (id % 2 == 0) and person.ability == voters[id - id % 2].ability
  }
}

pub spec fn headcount(voters: [Voter], side: Camp) -> Int {
  voters.count(person => person.camp == side)
}

pub spec fn are_same_people(before: [Voter], after: [Voter]) -> Bool {
  after.size == before.size and every id, person in before {
    after[id].camp == person.camp and after[id].ability == person.ability
  }
}

// The floor shows each voter at their own spot and no other, so no two are ever on the same one.
spec fn are_seated(voters: [Voter], ground: Floor) -> Bool {
  (every id, person in voters { ground.shows(id, person) })
    and every index, holder in ground.holders {
      if holder is some(id) { id < voters.size and voters[id].at.index() == index }
    }
}

pub spec fn start_apart(pairs: [Pair]) -> Bool {
  every j, first in pairs {
    every k, second in pairs {
      first.rhubarb.at != second.custard.at
        and (j == k
          or (first.rhubarb.at != second.rhubarb.at and first.custard.at != second.custard.at))
    }
  }
}

pub fn Crowd.new(pairs: [Pair]) -> Crowd {
  proved require start_apart(pairs)
  claim never panics
  claim every side: Camp { headcount(result.voters, side) == pairs.size }
  claim every person in result.voters { person.is_fresh() }

  var voters = List<Voter>()
  for pair in pairs {
    invariant every id, person in voters {
      person.at == (if id % 2 == 0 { pairs[id / 2].rhubarb.at } else { pairs[id / 2].custard.at })
    }

    voters.push(Voter(:rhubarb, pair.ability, pair.rhubarb.at, pair.rhubarb.delay))
    voters.push(Voter(:custard, pair.ability, pair.custard.at, pair.custard.delay))
  }

  var ground = Floor()
  for id, person in voters {
    invariant are_seated(voters[..id], ground)

    if not ground.is_free(person.at) { panic("two voters start on one spot") }
    ground.put(id, person)
  }

  Crowd { voters, floor: ground }
}

// Moves on by a tick. Only the few who come down in that time have anything to do, and `choose`
// is shown each of them, with their neighbors.
pub fn Crowd.advance(edit self, beat: Beat?, choose: fn(Voter, Neighbors, Floor) -> Move) {
  claim @now == old @now + tick and @voters.size == old @voters.size
  claim every id, before in old @voters { is_next(before, @voters[id], @now) }
  claim rhythm_is_local(old @voters, @voters, beat)
  claim moves_are_chosen(old @voters, @voters, choose)

  @now += tick
  for id, edit person in @voters {
    invariant are_seated(@voters, @floor)
    invariant every k, before in old @voters {
      if k < id { is_next(before, @voters[k], @now) } else { identical(before, @voters[k]) }
    }

    invariant every k in 0..id {
      has_listened((old @voters)[k], @voters[k], @voters[..k] + (old @voters)[k..], beat)
    }

    invariant every k in 0..id {
      has_moved((old @voters)[k], @voters[k], @voters[..k] + (old @voters)[k..], choose)
    }

    if person.until > @now { continue }
    spec others = @voters
    prove others == @voters[..id] + (old @voters)[id..]
    @floor.vacate(person.at)
    neighbors = @floor.around(person.at, person.camp, person.until)
    prove @floor.shows_all_but(person.at, others)
    prove listener(person).finds(neighbors, others)
    spec ground = @floor
    var move = choose(person, neighbors, @floor)
    spec chosen = move
    if move is :hop(to) and not @floor.is_free(to) { move = :hop(person.at) }
    person.carry_on(move, neighbors.murmur, beat)
    @floor.put(id, person)
    prove is_next(others[id], person, @now)
    prove has_listened(others[id], person, others, beat)
    prove is_outcome(others[id], person, chosen, ground)
    prove has_moved(others[id], person, others, choose)
    prove every k in 0..=id { @voters[..k] == others[..k] }
  }
}

// Voters take their turns in order, so each finds the earlier ones as they are after the tick.
pub spec fn rhythm_is_local(before: [Voter], after: [Voter], beat: Beat?) -> Bool {
  after.size == before.size and every id in 0..before.size {
    has_listened(before[id], after[id], after[..id] + before[id..], beat)
  }
}

// If a voter has changed at all, it's to the rhythm that their neighbors and the drum give them.
spec fn has_listened(before: Voter, after: Voter, others: [Voter], beat: Beat?) -> Bool {
  opaque

  identical(after, before) or any found: Neighbors {
    listener(before).finds(found, others)
      and voter.is_next_rhythm(before, after, found.murmur, beat)
  }
}

pub spec fn moves_are_chosen(
  before: [Voter],
  after: [Voter],
  choose: fn(Voter, Neighbors, Floor) -> Move,
) -> Bool {
  after.size == before.size and every id in 0..before.size {
    has_moved(before[id], after[id], after[..id] + before[id..], choose)
  }
}

// If a voter has changed at all, it's by the move that's chosen from what's really around them.
spec fn has_moved(
  before: Voter,
  after: Voter,
  others: [Voter],
  choose: fn(Voter, Neighbors, Floor) -> Move,
) -> Bool {
  opaque

  identical(after, before) or any found: Neighbors {
    any ground: Floor {
      listener(before).finds(found, others)
        and ground.shows_all_but(before.at, others)
        and is_outcome(before, after, choose(before, found, ground), ground)
    }
  }
}

// A move is refused only if its spot is taken, or the voter is still getting up.
spec fn is_outcome(before: Voter, after: Voter, move: Move, ground: Floor) -> Bool {
  match (before.posture, move) {
    (:fallen, _) => after.posture == :rising and after.at == before.at
    (:rising, :trip(_)) => after.posture == :hopping and after.at == before.at
    (:hopping, :trip(time)) =>
      after.posture == :fallen and after.at == before.at and after.until == before.until + time
    (_, :hop(to)) =>
      after.posture == :hopping and after.at == (if ground.is_free(to) { to } else { before.at })
  }
}

spec fn listener(person: Voter) -> Listener {
  Listener { at: person.at, side: person.camp, time: i16.wrap(person.until) }
}

// No rhythm reaches someone who's alone and can't hear the drum, whatever the rest of town does.
pub proof fn loners_keep_their_own_time(before: [Voter], after: [Voter], beat: Beat?, id: Size) {
  require rhythm_is_local(before, after, beat), id < before.size, not before[id].hears_drum(beat)
  require every k in 0..before.size {
    k == id or every other in [before[k], after[k]] {
      other.posture == :fallen or not other.at.is_within(4, before[id].at)
    }
  }

  claim identical(after[id], before[id]) or voter.keeps_own_time(before[id], after[id])

  silence_gives_no_rhythm(before[id], after[id], after[..id] + before[id..], beat)
}

// Nobody changes sides or gets any abler, and whoever's fall is over is on their way up.
pub spec fn is_next(before: Voter, after: Voter, now: Int) -> Bool {
  after.camp == before.camp
    and after.ability == before.ability
    and after.since <= now < after.until
    and if before.until > now {
      identical(after, before)
    } else if before.posture == :fallen {
      after.posture == :rising
    } else {
      true
    }
}

pub spec fn is_beside(person: Voter, side: Camp, candidate: Spot) -> Bool {
  person.camp == side and person.at.is_within(thump_reach, candidate)
}

// Neither tripping nor getting up is a landing.
pub spec fn has_just_landed(person: Voter, now: Int) -> Bool {
  person.posture == :hopping and now - together < person.since <= now
}

pub fn Crowd.thump(self, side: Camp, candidate: Spot) -> Thump {
  claim result.near == @voters.count(it => is_beside(it, side, candidate))
  claim result.landed
    == @voters.count(it => is_beside(it, side, candidate) and has_just_landed(it, @now))

  var near = 0, landed = 0
  for y in max(candidate.y - thump_reach, 0)..min(candidate.y + thump_reach + 1, spot.rows) {
    invariant (near, landed) == @tally_before(0, y, side, candidate)

    for x in max(candidate.x - thump_reach, 0)..min(candidate.x + thump_reach + 1, spot.columns) {
      invariant (near, landed) == @tally_before(x, y, side, candidate)

      at = Spot { x, y }
      proof count_passes_spot(self, at, it => is_beside(it, side, candidate))
      proof count_passes_spot(
        self,
        at,
        it => is_beside(it, side, candidate) and has_just_landed(it, @now),
      )
      id = @floor.holders[at.index()] else continue
      if not at.is_within(thump_reach, candidate) or @voters[id].camp != side { continue }
      near += 1
      if @voters[id].has_landed_after(@now - together) { landed += 1 }
    }
  }

  Thump { near, landed }
}
