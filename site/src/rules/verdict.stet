// Whether you made any difference.
import ./race { Outcome }

// How a race ended, and after how many milliseconds.
pub data Ending { outcome: Outcome, time: Int }

pub type Credit = slept | swung | made_no_difference

pub data Verdict { credit: Credit, with_you: Ending, without_you: Ending }

// `other` is none if there was no beat and no shoo before the finish, and so only one race.
pub fn Verdict.new(real: Ending, other: Ending?) -> Verdict {
  claim result.with_you == real and result.without_you == (other else real)
  claim (result.credit == :slept) == (other is none)
  claim (result.credit == :swung) == (result.with_you.outcome != result.without_you.outcome)

  without_you = other else return Verdict { credit: :slept, with_you: real, without_you: real }
  credit: Credit = if real.outcome == without_you.outcome { :made_no_difference } else { :swung }
  Verdict { credit, with_you: real, without_you }
}

// The latest verdict in each town that has had one, by the town's number.
pub type Record { pub readonly credits: Map<u32, Credit> = Map() }

pub fn Record.new() -> Record { Record {} }

pub fn Record.enter(edit self, town: u32, credit: Credit) {
  claim @credits.get(town) == credit
  claim every other: u32 {
    other == town or @credits.get(other) == (old @credits).get(other)
  }

  @credits[town] = credit
}

pub data Score { swung: Int, towns: Int }

pub fn Record.score(self) -> Score? {
  claim (result is none) == (@credits.size == 0)
  claim if result is some(score) {
    score.towns == @credits.size and score.swung == @credits.values().count(it => it == :swung)
  }

  if @credits.size == 0 { return none }
  Score { swung: @credits.values().count(it => it == :swung), towns: @credits.size }
}
