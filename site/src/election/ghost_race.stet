// The race without you. Until the crowd's first beat it's the real race, so it begins as a copy of
// that, and a race with no drum costs no more to run.
import ../rules/race { Race }
import ./election { Election }

// `shown` is how it stood at the real race's latest moment, which is all that anyone sees of it.
pub type GhostRace { pub readonly election: Election, pub readonly shown: Race }
  claim @election.drum.last is none

pub fn GhostRace.new(take vote: Election) -> GhostRace {
  proved require vote.drum.last is none

  GhostRace { shown: vote.race, election: vote }
}

// Moves on by a tick, beside the real race.
pub fn GhostRace.keep_up(edit self) {
  @run_on()
  @shown = @election.race
}

// Moves on by a tick, unseen.
pub fn GhostRace.run_on(edit self) {
  if @election.race.outcome() is none { @election.step() }
}
