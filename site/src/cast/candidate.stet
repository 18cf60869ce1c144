// A candidate, who is thrown through the air to wherever the race says that they've got to.
import math { pi, tau }
import shading { Vec2, exp, mix, random, saturate, sin, smoothstep, sqrt }
import ../election/election { Election }
import ../geometry { nearest_spot }
import ../rules/camp { Camp }
import ../rules/race { Race }
import ./figure { Figure }

const flight_seconds = 0.42

// A bounce of over this many paces turns a candidate head over heels.
const somersault_paces = 420.0

// Two life-size candidates who are this many spots apart don't hide each other.
const elbow_room = 14.0

// The latest bounce began `age` seconds ago. `from` and `to` are in paces.
type Candidate { side: Camp, from: F32 = 0, to: F32 = 0, age: F32 = 1 }

fn Candidate.new(side: Camp) -> Candidate { Candidate { side } }

// A thump builds over a few ticks, so it can still lengthen the bounce that it began. Returns
// whether they've just taken off.
fn Candidate.advance(edit self, paces: Int, seconds: F32) -> ignorable Bool {
  @age += seconds
  takes_off = @age >= flight_seconds and F32(paces) > @to
  if takes_off { (@from, @age) = (@to, 0) }
  if @age < flight_seconds * 0.6 { @to = F32(paces) }
  takes_off
}

fn Candidate.flight(self) -> F32 { saturate(@age / flight_seconds) }

fn Candidate.paces(self) -> F32 { mix(@from, @to, @flight()) }

// The two share a path, so when they're nearly level they're drawn to either side of it, as far as
// the street allows. That's only for show, and the race knows nothing of it.
fn Candidate.foot(self, rival: Candidate, vote: Election, boost: F32) -> Vec2 {
  (middle, room) = (vote.course(@paces()), elbow_room * boost)
  closeness = smoothstep(3 * room, room, (middle - vote.course(rival.paces())).length())
  outward = vote.course(@paces(), aside: if @side == :rhubarb { -1 } else { 1 }) - middle
  var aside = closeness * room / 2
  while aside > 0 and not vote.town.ground.is_street(nearest_spot(middle + outward * aside)) {
    aside -= 0.5
  }

  middle + outward * aside
}

fn Candidate.figure(self, rival: Candidate, vote: Election, boost: F32) -> Figure {
  (flight, rest) = (@flight(), max(@age - flight_seconds, 0))
  (paces, length) = (@paces(), @to - @from)
  lurch = random(@from.to_int_clamped()) - 0.5
  spin = if length > somersault_paces {
    smoothstep(0, 1, flight) * tau
  } else {
    sin(flight * pi) * lurch * 1.4
  }

  Figure {
    kind: if @side == :rhubarb { :rhubarb } else { :custard },
    foot: @foot(rival, vote, boost),
    lift: sqrt(length) * 1.6 * flight * (1 - flight),
    // Left unthumped, a candidate slowly keels over.
    tilt: spin + smoothstep(1.5, 4, rest) * 1.2,
    squash: sin(rest * 20) * exp(rest * -8) * 0.4,
    facing: if vote.course(paces + 6000).x < vote.course(paces).x { -1 } else { 1 },
    fuss: sin(flight * pi),
  }
}

// Both of them, in the order of `Camp.all`.
pub type Candidates { pair: List<Candidate> }

pub fn Candidates.new() -> Candidates { Candidates { pair: Camp.all.map(side => Candidate(side)) } }

// Moves one of them toward their place in the race, and returns whether they've just taken off.
pub fn Candidates.advance(edit self, side: Camp, standings: Race, seconds: F32) -> ignorable Bool {
  @pair[Int(side)].advance(standings.paces(side), seconds)
}

pub fn Candidates.figures(self, vote: Election, boost: F32) -> List<Figure> {
  Camp.all.map(side => @pair[Int(side)].figure(@pair[Int(side.rival())], vote, boost))
}
