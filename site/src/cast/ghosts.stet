// The race without you, and the pale candidates who run it. Until the first beat or shoo it's the
// real race, so it begins as a copy of that, and a race that's left alone costs no more to run.
import ../election/election { Election }
import ../rules/camp { Camp }
import ../rules/race { Race }
import ./candidate { Candidates }
import ./figure { Figure }

// `shown` is how it stood at the real race's latest moment, which is all that anyone sees of it.
pub type Ghosts {
  pub readonly election: Election,
  pub readonly shown: Race,
  candidates: Candidates,
}
  claim @election.is_left_alone()

pub fn Ghosts.new(take vote: Election, take candidates: Candidates) -> Ghosts {
  proved require vote.is_left_alone()

  Ghosts { shown: vote.race, election: vote, candidates }
}

// Moves on by a tick, beside the real race.
pub fn Ghosts.keep_up(edit self) {
  @run_on()
  @shown = @election.race
}

// Moves on by a tick, unseen.
pub fn Ghosts.run_on(edit self) {
  if @election.race.outcome() is none { @election.step() }
}

// A ghost bounces in silence.
pub fn Ghosts.bounce_along(edit self, seconds: F32) {
  for side in Camp.all { @candidates.advance(side, @shown, seconds) }
}

pub fn Ghosts.figures(self, boost: F32) -> List<Figure> {
  @candidates.figures(@election, boost).map(it => Figure { ..it, is_ghost: true })
}
