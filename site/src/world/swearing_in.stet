// What follows the finish: the ceremony, and the verdict on whether you swung it.
part of world

pub fn World.steps(self) -> Vec2 { buildings.town_hall_steps(@election.town.plan) }

fn World.hold_ceremony(edit self, seconds: F32) {
  outcome = @election.race.outcome() else return
  if not @ceremony.has_begun() { @noises.push(:fanfare) }
  previous = @ceremony.line()
  @ceremony.advance(seconds, has_verdict: @verdict is not none)
  line = @ceremony.line()
  if line == ceremony.verdict_line and @verdict is none and @leaving_for is none { @give_verdict() }
  if line > previous { @noises.push(:honk) }
  @crier.proclaim(line, outcome, @verdict)
  if @ceremony.is_over() and @leaving_for is none { @leaving_for = :next_town }
}

fn World.give_verdict(edit self) {
  real = @election.ending() else return
  if @is_counting() { return }
  judged = Verdict(real, @ghosts?.election.ending())
  @record.enter(@election.town.seed, judged.credit)
  @verdict = judged
}
