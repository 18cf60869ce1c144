// The race without you. Until the first beat or shoo it's the real race, so it begins as a copy of
// that, and a race that's left alone costs no more to run.
import ../rules/race { Race }
import ./election { Election }

// `shown` is how it stood at the real race's latest moment, which is all that anyone sees of it.
pub type GhostRace { pub readonly election: Election, pub readonly shown: Race }
  claim @election.is_left_alone()

pub fn GhostRace.new(take vote: Election) -> GhostRace {
  proved require vote.is_left_alone()

  GhostRace { shown: vote.race, election: vote }
}

// Moves on by a tick, beside the real race.
pub fn GhostRace.keep_up(edit self) {
  @run_on()
  @shown = @election.race
}

// Moves on by a tick, unseen.
pub fn GhostRace.run_on(edit self) {
  if @election.race.outcome() is none { @election.step() }
}
