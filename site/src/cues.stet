// Which noises are heard, and when. A browser may allow no sound until a finger is lifted, and then
// the speakers take a moment to come on. So the one noise of the latest press may wait for them.
// Any other is heard when it's due, or never.
import ./world { Noise }

// It waits for this many milliseconds of the race's clock, after the press or its release.
const start_up = 1000

// `patience` is what's left of that time.
pub type Cues { waiting: Noise? = none, patience: Size = 0, is_finger_down: Bool = false }
  claim if @waiting is some(noise) {
    noise is not :bounce(_) | :fanfare and (@patience > 0 or @is_finger_down)
  }

  claim @patience <= 1000

pub fn Cues.new() -> Cues { Cues {} }

// If a second press switches the speakers on, a finger's beat still waits to see if it's a tap.
pub fn Cues.press(edit self, by_finger: Bool) {
  if @is_finger_down {
    @patience = 0
  } else {
    self = Cues { patience: start_up, is_finger_down: by_finger }
  }
}

pub fn Cues.release(edit self, by_finger: Bool) {
  if by_finger { @is_finger_down = false }
  if not @is_finger_down { @patience = start_up }
}

pub fn Cues.forget(edit self) { @waiting = none }

// What to play in a frame that took `passed` milliseconds, and made these noises.
pub fn Cues.due(edit self, noises: [Noise], passed: Size, are_on: Bool) -> List<Noise> {
  claim if not are_on { result.is_empty() }

  // A noise that's played isn't kept, and one that was kept is only played once.
  claim if are_on {
    (result == noises and @waiting == old @waiting)
      or (old @waiting is some(late) and result == [late] + noises and @waiting is none)
  }

  is_in_time = @patience > 0
  @patience = max(@patience - passed, 0)
  if are_on {
    return if is_in_time and @waiting.take() is some(late) { [late] + noises } else { noises }
  }

  // A tap only shoos as it ends, so a honk before that is part of the swearing-in.
  if @waiting is none {
    @waiting =
      noises.first_where(it => it is :drum | :soft_drum or (it == :honk and not @is_finger_down))
  }

  if @patience == 0 and not @is_finger_down { @waiting = none }
  []
}
