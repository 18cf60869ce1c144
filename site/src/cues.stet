// Which noises are heard, and when. Speakers take a moment to come on after the press that first
// asks for them, so the noise of that press may wait. Any other is heard when it's due, or never.
import ./world { Noise }

// It waits for this many milliseconds of the race's clock, after the press or its release.
const start_up = 1000

// `patience` is what's left of that time.
pub type Cues { waiting: Noise? = none, patience: Size = 0 }
  claim if @waiting is some(noise) { noise is not :bounce(_) | :fanfare and @patience > 0 }
  claim @patience <= 1000

pub fn Cues.new() -> Cues { Cues {} }

pub fn Cues.press(edit self) { (@waiting, @patience) = (none, start_up) }

pub fn Cues.release(edit self) { @patience = start_up }

pub fn Cues.forget(edit self) { @waiting = none }

// What to play in a frame that took `passed` milliseconds, and made these noises.
pub fn Cues.due(edit self, noises: [Noise], passed: Size, are_on: Bool) -> List<Noise> {
  claim if not are_on { result.is_empty() }
  claim if are_on {
    @waiting is none
      and result == (if old @waiting is some(late) { [late] + noises } else { noises })
  }

  @patience = max(@patience - passed, 0)
  if are_on {
    return if @waiting.take() is some(late) { [late] + noises } else { noises }
  }

  if @waiting is none {
    @waiting = noises.first_where(noise => noise is :drum | :soft_drum | :honk)
  }

  if @patience == 0 { @waiting = none }
  []
}
