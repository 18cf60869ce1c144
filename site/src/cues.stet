// Which noises are heard, and when. A browser may allow no sound until a finger is lifted, and then
// the speakers take a moment to come on. So the one noise of the latest press may wait for them.
// Any other is heard when it's due, or never.
import ./world { Noise }

// The speakers get this many milliseconds of the race's clock to come on, after a press or a lift.
const start_up = 1000

type TimeLeft = Int where 0 < it <= start_up

// What the latest press's noise is waiting for.
type Wait =
  | speakers(TimeLeft)          // No finger is down. It sounds if they come on in time.
  | speakers_or_lift(TimeLeft)  // A finger is down. If they're late, it waits on for the lift.
  | lift                        // A finger is down, and it won't sound before that's lifted.
  | nothing                     // It's too late.

pub type Cues { waiting: Noise? = none, wait: Wait = :nothing }
  claim if @waiting is some(noise) { noise is not :bounce(_) | :fanfare and @wait != :nothing }
  claim if @wait is :speakers(left) | :speakers_or_lift(left) { left <= 1000 }

pub fn Cues.new() -> Cues { Cues {} }

fn Cues.is_finger_down(self) -> Bool { @wait is :speakers_or_lift(_) | :lift }

// If a second press switches the speakers on, a finger's beat still waits to see if it's a tap.
pub fn Cues.press(edit self, by_finger: Bool) {
  if @is_finger_down() {
    @wait = :lift
  } else {
    self = Cues { wait: if by_finger { :speakers_or_lift(start_up) } else { :speakers(start_up) } }
  }
}

pub fn Cues.lift(edit self, by_finger: Bool) {
  if by_finger or not @is_finger_down() { @wait = :speakers(start_up) }
}

// Ends a press that came to nothing.
pub fn Cues.cancel(edit self, by_finger: Bool) {
  @forget()
  @lift(by_finger)
}

pub fn Cues.forget(edit self) { @waiting = none }

// What to play in a frame that took `passed` milliseconds, and made these noises.
pub fn Cues.due(edit self, noises: [Noise], passed: Size, are_on: Bool) -> List<Noise> {
  claim if not are_on { result.is_empty() }

  // A noise that's played isn't kept, and one that was kept is only played once.
  claim if are_on {
    (result == noises and @waiting == old @waiting)
      or (old @waiting is some(late) and result == [late] + noises and @waiting is none)
  }

  is_in_time = @wait is :speakers(_) | :speakers_or_lift(_)
  @wait = @wait.after(passed)
  if are_on {
    return if is_in_time and @waiting.take() is some(late) { [late] + noises } else { noises }
  }

  // A tap only shoos as it ends, so a honk before that is part of the swearing-in.
  if @waiting is none {
    @waiting =
      noises.first_where(it => it is :drum | :soft_drum or (it == :honk and not @is_finger_down()))
  }

  if @wait == :nothing { @waiting = none }
  []
}

fn Wait.after(self, passed: Size) -> Wait {
  match self {
    :speakers(left) if left > passed => :speakers(left - passed)
    :speakers_or_lift(left) if left > passed => :speakers_or_lift(left - passed)
    :speakers_or_lift(_) | :lift => :lift
    :speakers(_) | :nothing => :nothing
  }
}
