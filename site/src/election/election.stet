// One sack race, from the starting line until somebody wins.
import random
import shading { Vec2, mix }
import ../geometry { nearest_spot }
import ../rules/camp { Camp }
import ../rules/crowd { Crowd, has_just_landed, headcount, is_beside }
import ../rules/drum { Drum, Volume }
import ../rules/flights { Family, Flights }
import ../rules/floor { Floor, Neighbors }
import ../rules/race { Race, Thump }
import ../rules/spot { Spot }
import ../rules/verdict { Ending }
import ../rules/voter { Voter }
import ../town/plan
import ../town/town { Town }
import ./geese
import ./lineup
import ./steering { Outlook }

pub const votes_each = 20_000

// `stopwatch` is in milliseconds, and stops at the finish.
pub type Election {
  pub readonly town: Town,
  pub readonly crowd: Crowd,
  pub readonly race: Race,
  pub readonly drum: Drum,
  pub readonly flights: Flights,
  pub readonly stopwatch: Int = 0,
}
  // So `step` is the only way for a voter to change, or for a candidate to move.
  claim every method except [step] { identical(@crowd, old @crowd) and @race == old @race }

  // Only a shoo sends a goose up, so nothing else can shorten its flight or prolong it.
  claim every method except [shoo] { @flights == old @flights }

pub fn Election.new(seed: u32, votes: Size = votes_each) -> Election {
  proved require votes <= votes_each
  claim every side: Camp { headcount(result.crowd.voters, side) == votes }
  claim every person in result.crowd.voters { person.is_fresh() }
  claim every side: Camp { result.race.paces(side) == 0 }
  claim result.is_left_alone() and result.stopwatch == 0
  claim never panics except [lineup.streets_are_full]

  place = Town(seed)
  var rng = random.stream(seed, 1)
  voters = Crowd(lineup.pairs(place, votes, edit rng))
  Election { town: place, crowd: voters, race: Race(), drum: Drum(), flights: Flights() }
}

// Moves on by one of the crowd's ticks.
pub fn Election.step(edit self) {
  claim @crowd.now == old @crowd.now + crowd.tick and @drum == old @drum
  claim @stopwatch == if old @race.outcome() is none { @crowd.now } else { old @stopwatch }

  // Nobody joins, leaves, changes sides or gets any abler.
  claim crowd.are_same_people(old @crowd.voters, @crowd.voters)
  claim headcount(@crowd.voters, :rhubarb) == headcount(@crowd.voters, :custard)

  // Rhythm passes only between neighbors, or from the drum.
  claim crowd.rhythm_is_local(old @crowd.voters, @crowd.voters, @drum.last)

  // Both camps hop and trip by one rule, which `both_camps_steer_and_trip_alike` shows is fair.
  claim crowd.moves_are_chosen(
    old @crowd.voters,
    @crowd.voters,
    (person, neighbors, floor) => steering.choose(
      person,
      neighbors,
      floor,
      @town,
      (old self).outlook(),
    ),
  )

  // A fall is never prolonged, and nobody has been down for as long as four seconds.
  claim every id, before in old @crowd.voters {
    crowd.is_next(before, @crowd.voters[id], @crowd.now)
  }

  claim every person in @crowd.voters {
    if person.posture == :fallen { @crowd.now - person.since < 4000 }
  }

  // Until the race is over, each candidate is pushed by their own side's thump and by nothing else.
  claim every side: Camp {
    push = if old @race.outcome() is none {
      @crowd.thump(side, (old self).candidate(side)).push()
    } else {
      0
    }

    @race.paces(side) == min((old @race).paces(side) + push, race.finish)
  }

  // So whether one moves can be told from their own supporters alone.
  claim every side: Camp {
    at = (old self).candidate(side)
    near = @crowd.voters.count(it => is_beside(it, side, at))
    landed = @crowd.voters.count(it => is_beside(it, side, at) and has_just_landed(it, @crowd.now))
    (@race.paces(side) != (old @race).paces(side))
      == (old @race.outcome() is none and landed > near / 5 + 4)
  }

  seen = @outlook()
  @crowd.advance(
    @drum.last,
    (person, neighbors, floor) => steering.choose(person, neighbors, floor, @town, seen),
  )
  if @race.outcome() is none { @stopwatch = @crowd.now }
  @race.bounce(@thump(:rhubarb), @thump(:custard))
}

// What this election comes to at a later time, if it's only stepped. That's all that happens to
// one while the drum is down and no goose is shooed.
pub spec fn Election.left_until(self, time: Int) -> Election? {
  decreases max(time - @crowd.now, 0)

  if time <= @crowd.now { return self }
  earlier = try @left_until(time - crowd.tick)
  if stepped(earlier) returns _ { stepped(earlier) } else { none }
}

// To a proof, this is none if the step doesn't return.
pub fn stepped(take vote: Election) -> Election? {
  vote.step()
  vote
}

// Whether the crowd has had no beat, and no goose has been shooed.
pub fn Election.is_left_alone(self) -> Bool { @drum.last is none and @flights.is_empty() }

// Whether this is just what `start` comes to, to the last voter, if it's left alone.
pub spec fn Election.is_left_alone_since(self, start: Election) -> Bool {
  @is_left_alone()
    and start.crowd.now <= @crowd.now
    and identical(start.left_until(@crowd.now), some(self))
}

// Whether this election would end in just that way, and at just that time, if it were left alone.
pub spec fn Election.ends_if_left_alone(self, end: Ending) -> Bool {
  @left_until(end.time) is some(later) and later.ending() == end
}

pub fn Election.ending(self) -> Ending? {
  Ending { outcome: try @race.outcome(), time: @stopwatch }
}

fn Election.outlook(self) -> Outlook {
  Outlook {
    rhubarb: @town.signposts.at(@rallying_point(:rhubarb)).laps,
    custard: @town.signposts.at(@rallying_point(:custard)).laps,
    birds: @walking_geese().map(family => @goose(family)),
  }
}

// If the candidates changed places, each camp would be shown just what the other was.
pub proof fn both_camps_are_shown_one_race(vote: Election, swapped: Election) {
  require identical(vote.town, swapped.town), vote.crowd.now == swapped.crowd.now
  require vote.flights == swapped.flights
  require every side: Camp { vote.race.paces(side) == swapped.race.paces(side.rival()) }

  claim identical(vote.outlook().rhubarb, swapped.outlook().custard)
  claim identical(vote.outlook().custard, swapped.outlook().rhubarb)
  claim identical(vote.outlook().birds, swapped.outlook().birds)
}

// Someone who lands within 4 spots of a goose on the ground is tripped. Anyone else moves just as
// they would in a town with no geese, whatever is overhead.
pub proof fn only_geese_on_the_ground_trip(
  vote: Election,
  person: Voter,
  neighbors: Neighbors,
  floor: Floor,
) {
  spec seen = vote.outlook()
  spec is_in_the_way = any family: Family {
    not vote.is_flying(family) and vote.goose(family).is_within(4, person.at)
  }

  claim steering.choose(person, neighbors, floor, vote.town, seen)
    == if is_in_the_way {
      :trip(2500)
    } else {
      steering.choose(person, neighbors, floor, vote.town, Outlook { ..seen, birds: [] })
    }
}

// Once the race is over, both camps make for the finish, to see the swearing-in.
fn Election.rallying_point(self, side: Camp) -> Spot {
  if @race.outcome() is none { @candidate(side) } else { nearest_spot(@course(race.finish)) }
}

pub fn Election.strike_drum(edit self, at: Spot, volume: Volume = :loud, ago: Size = 0) {
  @drum.strike(at, @crowd.now - ago, volume)
}

pub fn Election.repeat_beat(edit self, at: Spot, volume: Volume) {
  @drum.repeat(at, @crowd.now, volume)
}

pub fn Election.shoo(edit self, family: Family) {
  claim every bird: Family {
    @flights.shooed_at[bird]
      == if bird == family and not (old self).is_flying(bird) {
        some(@crowd.now)
      } else {
        (old @flights).shooed_at[bird]
      }
  }

  @flights.shoo(family, @crowd.now)
}

pub fn Election.is_flying(self, family: Family) -> Bool { @flights.is_up(family, @crowd.now) }

pub fn Election.walking_geese(self) -> List<Family> {
  claim every family: Family { result.has(family) == not @is_flying(family) }

  flights.all.filter(family => not @is_flying(family))
}

// The spot that a goose is on, or over.
pub fn Election.goose(self, family: Family) -> Spot {
  nearest_spot(geese.whereabouts(@town.plan, family, F32(@crowd.now) / 1000))
}

pub fn Election.goose_to_shoo(self, from: Spot) -> Family? {
  claim if result is some(chosen) {
    not @is_flying(chosen) and @goose(chosen).is_within(34, from)
  }

  claim every family: Family {
    if not @is_flying(family) and @goose(family).is_within(34, from) {
      result is some(chosen)
        and @goose(chosen).squared_distance(from) <= @goose(family).squared_distance(from)
    }
  }

  nearest = try @walking_geese().min_by(family => @goose(family).squared_distance(from))
  if @goose(nearest).is_within(geese.shooing_reach, from) { nearest } else { none }
}

pub fn Election.thump(self, side: Camp) -> Thump { @crowd.thump(side, @candidate(side)) }

pub fn Election.candidate(self, side: Camp) -> Spot { nearest_spot(@whereabouts(side)) }

// Where a candidate is, or was `lag` paces ago.
pub fn Election.whereabouts(self, side: Camp, lag: F32 = 0) -> Vec2 {
  @course(F32(@race.paces(side)) - lag)
}

// Where either candidate is after this many paces, or the point `aside` spots to one side of them.
// They share the middle of the street, since the inside of the ring would be an easier race.
pub fn Election.course(self, paces: F32, aside: F32 = 0) -> Vec2 {
  @town.plan.route(mix(plan.starting_line, 1, paces / race.finish), aside)
}

// Wherever one candidate would be, the other would be too, had they been thumped as far.
pub proof fn both_candidates_take_one_path(vote: Election, other: Election, side: Camp, lag: F32) {
  require identical(vote.town, other.town)
  require vote.race.paces(side) == other.race.paces(side.rival())

  claim identical(vote.whereabouts(side, lag), other.whereabouts(side.rival(), lag))
  claim vote.candidate(side) == other.candidate(side.rival())
}
