// A candidate, who is thrown through the air to wherever the race says that they've got to.
import math { pi, tau }
import shading { exp, mix, random, saturate, sin, smoothstep, sqrt }
import ../election/election { Election }
import ../rules/camp { Camp }
import ./figure { Figure }

const flight_seconds = 0.42

// A bounce of over this many paces turns a candidate head over heels.
const somersault_paces = 420.0

// The latest bounce began `age` seconds ago. `from` and `to` are in paces.
pub type Candidate { side: Camp, from: F32 = 0, to: F32 = 0, age: F32 = 1 }

pub fn Candidate.new(side: Camp) -> Candidate { Candidate { side } }

// A thump builds over a few ticks, so it can still lengthen the bounce that it began.
pub fn Candidate.advance(edit self, paces: Int, seconds: F32) {
  @age += seconds
  if @age >= flight_seconds and F32(paces) > @to { (@from, @age) = (@to, 0) }
  if @age < flight_seconds * 0.6 { @to = F32(paces) }
}

pub fn Candidate.is_taking_off(self) -> Bool { @age == 0 }

pub fn Candidate.figure(self, vote: Election) -> Figure {
  (flight, rest) = (saturate(@age / flight_seconds), max(@age - flight_seconds, 0))
  (paces, length) = (mix(@from, @to, flight), @to - @from)
  foot = vote.lane(@side, paces)
  lurch = random(@from.to_int_clamped()) - 0.5
  spin = if length > somersault_paces {
    smoothstep(0, 1, flight) * tau
  } else {
    sin(flight * pi) * lurch * 1.4
  }

  Figure {
    kind: if @side == :rhubarb { :rhubarb } else { :custard },
    foot,
    lift: sqrt(length) * 1.6 * flight * (1 - flight),
    // Left unthumped, a candidate slowly keels over.
    tilt: spin + smoothstep(1.5, 4, rest) * 1.2,
    squash: sin(rest * 20) * exp(rest * -8) * 0.4,
    facing: if vote.lane(@side, paces + 6000).x < foot.x { -1 } else { 1 },
    fuss: sin(flight * pi),
  }
}
