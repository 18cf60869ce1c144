// Whether you made any difference.
import ./race { Outcome }

// How a race ended, and after how many milliseconds.
pub data Ending { outcome: Outcome, time: Int }

pub type Credit = slept | swung | made_no_difference

pub data Verdict { credit: Credit, with_you: Ending, without_you: Ending }

// `other` is none if the crowd got no beat before the finish, so that there was only one race.
pub fn Verdict.new(real: Ending, other: Ending?) -> Verdict {
  claim result.with_you == real and result.without_you == (other else real)
  claim (result.credit == :slept) == (other is none)
  claim (result.credit == :swung) == (result.with_you.outcome != result.without_you.outcome)

  without_you = other else return Verdict { credit: :slept, with_you: real, without_you: real }
  credit: Credit = if real.outcome == without_you.outcome { :made_no_difference } else { :swung }
  Verdict { credit, with_you: real, without_you }
}
