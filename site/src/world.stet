// Everything that moves in one race, and the rules that it all keeps. Each of the parts in world/
// does one job with it.
import shading { Vec2, vec2 }
import ./camera { Camera, Strip }
import ./cast/candidate { Candidates }
import ./cast/ceremony { Ceremony }
import ./cast/drummer { Drummer, Mood }
import ./cast/figure { Figure }
import ./cast/gaggle
import ./cast/ghosts { Ghosts }
import ./election/election { Election }
import ./geometry { nearest_spot }
import ./news { Crier, Names }
import ./rules/camp { Camp }
import ./rules/drum { Volume }
import ./rules/flights { Family }
import ./rules/spot { Spot }
import ./rules/verdict { Record, Score, Verdict }
import ./town/buildings
import ./town/plan

part world/clock, world/commands, world/drumming, world/shooing, world/ghost_race
part world/swearing_in, world/leaving, world/framing, world/report

pub type Noise = drum | soft_drum | bounce(Camp) | honk | fanfare

pub type World {
  // The real race, and the one without you. `start` is the line-up, which only the proofs remember.
  pub readonly election: Election,
  pub readonly ghosts: Ghosts? = none,
  candidates: Candidates = Candidates(),
  start: ProofOnly<Election>,
  unspent: F32 = 0,  // This many milliseconds have passed since the last tick.

  // You, and what you're doing.
  pub readonly drummer: Drummer,
  touched: Touch? = none,
  pub readonly leaving_for: Destination? = none,

  // What follows the finish.
  pub readonly ceremony: Ceremony = Ceremony(),
  pub readonly verdict: Verdict? = none,
  record: Record,

  // What's seen and heard. There's no subject once the camera has been moved by hand.
  pub readonly camera: Camera,
  subject: Subject? = :race,
  crier: Crier,
  tempo_shows_until: Int = 0,
  noises: List<Noise> = [],
}
  // No command touches a voter or a candidate. Only time does that, a step of the election at a
  // time.
  claim every method except [advance, tick] {
    identical(@election.crowd, old @election.crowd) and @election.race == old @election.race
  }

  // The race without you is the one that the line-up gives if it's left alone. It's the real race
  // until the crowd gets a beat or a goose is shooed, and the ghosts' after that.
  claim if @election.is_left_alone() { @election.is_left_alone_since(@start) }
  claim if @ghosts is some(other) {
    other.election.is_left_alone_since(@start)
      and (other.election.ending() is none or other.election.stopwatch == other.election.crowd.now)
  } else if @election.ending() is some(real) {
    @start.ends_if_left_alone(real)
  } else {
    @election.is_left_alone()
  }

  // The ghosts set out only for a beat or a shoo before the finish, and are never forgotten.
  claim every method except [send_ghosts] {
    if old @ghosts is none and @ghosts is not none {
      old @election.ending() is none and not @election.is_left_alone()
    }
  }

  claim every method { old @ghosts is none or @ghosts is not none }

  // During the race they're shown as of this moment, or as they finished.
  claim if @election.ending() is none and @ghosts is some(other) {
    other.shown == other.election.race
      and other.election.crowd.now <= @election.crowd.now
      and (other.election.crowd.now == @election.crowd.now or other.election.ending() is not none)
  }

  // A goose's ten seconds begin just as it's shooed from the ground, and nothing else changes them.
  claim every method {
    every family: Family {
      @election.flights.shooed_at[family] == (old @election).flights.shooed_at[family]
        or (not (old @election).is_flying(family)
          and @election.flights.shooed_at[family] == old @election.crowd.now)
    }
  }

  claim every method except [obey, shoo] { @election.flights == old @election.flights }

  // Only a command begins or ends a tap.
  claim every method except [obey] { @touched == old @touched }

  // A verdict has the true endings of both races, and gives credit just if their results differ.
  claim if @verdict is some(judged) {
    @election.ending() == judged.with_you
      and @start.ends_if_left_alone(judged.without_you)
      and (judged.credit == :swung) == (judged.with_you.outcome != judged.without_you.outcome)
      and (judged.credit == :slept) == (@ghosts is none)
      and @record.credits.get(@election.town.seed) == judged.credit
  }

  // The record changes only with a verdict, and only for this town. None comes once you've left.
  claim every method { @verdict is not none or identical(@record, old @record) }
  claim every method {
    every town: u32 {
      town == @election.town.seed or @record.credits.get(town) == (old @record).credits.get(town)
    }
  }

  claim every pub method {
    if old @leaving_for is not none or old @verdict is not none { @verdict == old @verdict }
  }
  claim every method {
    identical(@start, old @start) and @election.town.seed == old @election.town.seed
  }

pub fn World.new(take vote: Election, take record: Record = Record()) -> World {
  proved require vote.is_left_alone() and vote.ending() is none
  claim identical(result.start, vote)

  World {
    start: proof_only(vote),
    drummer: Drummer(vote.town.plan.route(plan.starting_line - 0.04)),
    crier: Crier(vote.town.seed),
    election: vote,
    record,
    camera: Camera(opening_center, plan.size.y),
  }
}
