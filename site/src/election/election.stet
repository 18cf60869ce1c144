// One sack race, from the starting line until somebody wins.
import random
import shading { Vec2, mix }
import ../geometry { nearest_spot }
import ../rules/camp { Camp }
import ../rules/crowd { Crowd }
import ../rules/drum { Drum }
import ../rules/race { Race, Thump }
import ../rules/spot { Spot }
import ../town/plan
import ../town/town { Town }
import ./geese
import ./lineup
import ./steering { Fronts }

pub const votes_each = 20_000

pub type Election {
  pub readonly town: Town,
  pub readonly crowd: Crowd,
  pub readonly race: Race,
  pub readonly drum: Drum,
}

pub fn Election.new(seed: u32, votes: Size = votes_each) -> Election {
  claim every side: Camp {
    result.crowd.voters.count(person => person.camp == side) == votes
  }

  place = Town(seed)
  var rng = random.stream(seed, 1)
  voters = Crowd(lineup.pairs(place, votes, edit rng))
  Election { town: place, crowd: voters, race: Race(), drum: Drum() }
}

// Moves on by one of the crowd's ticks.
pub fn Election.step(edit self) {
  claim every side: Camp {
    @race.paces(side) == (old @race).paces(side) or any person in @crowd.voters {
      person.camp == side
        and person.posture == :hopping
        and @crowd.now - person.since < crowd.together
    }
  }

  laps = Camp.all.map(side => @town.signposts.at(@rallying_point(side)).laps)
  fronts = Camp.all.map(side => Fronts { own: laps[Int(side)], rival: laps[Int(side.rival())] })
  seconds = F32(@crowd.now) / 1000
  birds =
    List.filled_by(geese.families, k => nearest_spot(geese.whereabouts(@town.plan, k, seconds)))
  @crowd.advance(@drum.last, (person, neighbors, floor) => {
    if birds.any(bird => bird.is_within(geese.wingspan, person.at)) { return :trip(2500) }
    steering.choose(person, neighbors, floor, @town, fronts[Int(person.camp)])
  })

  @race.bounce(@thump(:rhubarb), @thump(:custard))
}

// Once the race is over, both camps make for the finish, to see the swearing-in.
fn Election.rallying_point(self, side: Camp) -> Spot {
  if @race.outcome() is none { @candidate(side) } else { nearest_spot(@lane(side, race.finish)) }
}

pub fn Election.strike_drum(edit self, at: Spot) { @drum.strike(at, @crowd.now) }

pub fn Election.repeat_beat(edit self, at: Spot) { @drum.repeat(at, @crowd.now) }

pub fn Election.thump(self, side: Camp) -> Thump { @crowd.thump(side, @candidate(side)) }

pub fn Election.candidate(self, side: Camp) -> Spot { nearest_spot(@whereabouts(side)) }

// Where a candidate is, or was `lag` paces ago.
pub fn Election.whereabouts(self, side: Camp, lag: F32 = 0) -> Vec2 {
  @lane(side, F32(@race.paces(side)) - lag)
}

// Where a candidate is after this many paces. They keep to opposite sides of the racing line.
pub fn Election.lane(self, side: Camp, paces: F32) -> Vec2 {
  laps = mix(plan.starting_line, 1, paces / race.finish)
  @town.plan.route(laps, aside: if side == :rhubarb { -9 } else { 9 })
}
