// The swearing-in. The winner is bounced up the town hall's steps, a goose reads the oath, and the
// Hat of Office turns out to have been made for somebody else.
import math { pi, tau }
import shading { Vec2, abs, mix, saturate, sin, smoothstep, vec2 }
import ./figure { Figure }

// Each line of the ceremony lasts this many seconds, and there are this many.
const line_seconds = 5
const line_count = 7

// This line is the exception. It waits for the verdict, and then stays for this many seconds.
pub const verdict_line = 5
const verdict_seconds = 8

const hat_lands = 13

// How long it has gone on for, and how much of that was after the verdict. Both are in seconds.
pub type Ceremony { pub readonly seconds: F32 = 0, since_verdict: F32 = 0 }

pub fn Ceremony.new() -> Ceremony { Ceremony {} }

pub fn Ceremony.advance(edit self, seconds: F32, has_verdict: Bool) {
  @seconds += seconds
  if has_verdict { @since_verdict += seconds }
}

// The line that it has got to, counting from 0.
pub fn Ceremony.line(self) -> Int {
  if @since_verdict < verdict_seconds {
    min((@seconds / line_seconds).to_int_clamped(), verdict_line)
  } else {
    verdict_line + 1 + ((@since_verdict - verdict_seconds) / line_seconds).to_int_clamped()
  }
}

pub fn Ceremony.has_begun(self) -> Bool { @seconds > 0 }

pub fn Ceremony.is_over(self) -> Bool { @line() >= line_count }

// If there's no winner, the goose takes the hat itself.
pub fn figures(winner: Figure?, steps: Vec2, seconds: F32) -> List<Figure> {
  honk = smoothstep(0, 0.5, sin(seconds * 7)) * smoothstep(4, 5, seconds)
  goose = Figure { kind: :goose, foot: steps, fuss: honk }
  arriving = winner else return [Figure { ..goose, lift: jig(seconds) }, hat(steps, seconds)]
  [
    bounce_up(arriving, steps, seconds),
    Figure { ..goose, foot: steps - vec2(17, 0) },
    hat(steps, seconds),
  ]
}

fn bounce_up(winner: Figure, steps: Vec2, seconds: F32) -> Figure {
  trip = saturate(seconds / 4)
  height = abs(sin(trip * 3 * pi))
  Figure {
    kind: winner.kind,
    foot: winner.foot.mix(steps, trip),
    lift: height * 14 + jig(seconds),
    tilt: trip * 3 * tau,
    facing: -1,
    fuss: height,
  }
}

// It comes down from the sky, perches for a moment, and then slides down to the ankles.
fn hat(steps: Vec2, seconds: F32) -> Figure {
  since = seconds - hat_lands
  Figure {
    kind: :hat,
    foot: steps + vec2(0, 0.1),
    lift: mix(60, 9, smoothstep(-3, 0, since)) - 7.5 * smoothstep(1.7, 2, since) + jig(seconds),
    tilt: sin(seconds * 4.5) * 0.07,
    scale: 1.35 * max(smoothstep(-4, -3, since), 0.001),
  }
}

// In the dark, and far too late, the mayor gets the knack of hopping.
fn jig(seconds: F32) -> F32 {
  abs(sin(seconds * 4.5)) * 4 * smoothstep(6, 7, seconds - hat_lands)
}
