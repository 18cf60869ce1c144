// How far the candidates have come. They can't hop, so only their supporters' thumps move them.
import ./camp { Camp }

// The finishing line is this many paces from the start, in any town.
pub const finish = 56_000
pub const longest_push = 400

// A handful of people can't lift a candidate, however well they land.
const quorum = 4

pub type Paces = Int where 0 <= it <= finish

// `near` counts the supporters who are around their candidate, and `landed` those of them who have
// only just come down.
pub data Thump { near: Size, landed: Size }

// Even in a rabble, about one in six has just landed. It takes over one in five to make a thump.
// Beyond that, what counts is the share who land together, so a tight beat beats a loose one.
pub fn Thump.push(self) -> Int {
  claim 0 <= result <= longest_push
  claim (result > 0) == (@landed > @near / 5 + quorum)

  spare = @landed - @near / 5 - quorum
  if spare <= 0 { return 0 }
  (longest_push * spare / (@near + 150)).clamp(1, longest_push)
}

pub type Outcome = won(Camp) | dead_heat

pub type Race { rhubarb: Paces = 0, custard: Paces = 0 }

pub fn Race.new() -> Race {
  claim every camp: Camp { result.paces(camp) == 0 }

  Race {}
}

pub fn Race.paces(self, camp: Camp) -> Paces {
  match camp {
    :rhubarb => @rhubarb
    :custard => @custard
  }
}

pub fn Race.outcome(self) -> Outcome? {
  claim (result is none) == every camp: Camp { @paces(camp) < finish }
  claim every camp: Camp {
    (result == some(:won(camp))) == (@paces(camp) == finish and @paces(camp.rival()) < finish)
  }

  match (@rhubarb == finish, @custard == finish) {
    (true, true) => :dead_heat
    (true, false) => :won(:rhubarb)
    (false, true) => :won(:custard)
    (false, false) => none
  }
}

// Both candidates move at once, so that neither gains by going first.
pub fn Race.bounce(edit self, rhubarb: Thump, custard: Thump) {
  claim if old @outcome() is none {
    @paces(:rhubarb) == min(old @paces(:rhubarb) + rhubarb.push(), finish)
      and @paces(:custard) == min(old @paces(:custard) + custard.push(), finish)
  } else {
    self == old self
  }

  // Nobody goes backward, or moves while all of their own side are in the air.
  claim every camp: Camp { @paces(camp) >= (old self).paces(camp) }
  claim if rhubarb.landed == 0 { @paces(:rhubarb) == old @paces(:rhubarb) }
  claim if custard.landed == 0 { @paces(:custard) == old @paces(:custard) }

  if @outcome() is not none { return }
  @rhubarb = min(@rhubarb + rhubarb.push(), finish)
  @custard = min(@custard + custard.push(), finish)
}
