// You, still in your nightcap. You have no sack, so you can go anywhere, and quickly.
import shading { Vec2, abs, exp, sign, sin, vec2 }
import ../rules/drum { Volume }
import ../town/plan
import ./figure { Figure }

const spots_a_second = 48.0

// While `keeping_time`, the drummer repeats the last tempo without being tapped.
pub type Mood = ready | keeping_time | napping

// `steering` is the way that the keys point, and `since_beat` is in seconds. `volume` is for the
// next beat, and `last_volume` is that of the last.
pub type Drummer {
  pub readonly at: Vec2,
  pub readonly since_beat: F32 = 60,
  pub readonly last_volume: Volume = :loud,
  pub mood: Mood = :ready,
  pub volume: Volume = :loud,
  goal: Vec2,
  steering: Vec2 = Vec2.zero(),
  facing: F32 = 1,
}

pub fn Drummer.new(at: Vec2) -> Drummer { Drummer { at, goal: at } }

pub fn Drummer.walk_to(edit self, goal: Vec2) {
  @goal = goal.max(Vec2.zero()).min(plan.size)
  if @mood == :napping { @mood = :ready }
}

pub fn Drummer.steer(edit self, way: Vec2) { (@steering, @goal) = (way, @at) }

pub fn Drummer.is_steered(self) -> Bool { @steering != Vec2.zero() }

pub fn Drummer.swing(edit self) { (@since_beat, @last_volume) = (0, @volume) }

pub fn Drummer.advance(edit self, seconds: F32) {
  @since_beat += seconds
  if @is_steered() { @walk_to(@at + @steering * spots_a_second) }
  if @mood == :napping { @goal = @at }

  (way, step) = (@goal - @at, spots_a_second * seconds)
  if abs(way.x) > 1 { @facing = sign(way.x) }
  @at = if way.length() <= step { @goal } else { @at + way.normalize_or_zero() * step }
}

pub fn Drummer.figure(self, time: F32) -> Figure {
  if @mood == :napping { return Figure { kind: :sleeper, foot: @at, scale: 0.9 } }
  waddle = if @at == @goal { 0 } else { sin(time * 18) }
  boom = exp(@since_beat * -9)
  Figure {
    kind: :drummer,
    foot: @at,
    lift: abs(waddle),
    tilt: waddle * 0.14,
    squash: boom * 0.15,
    facing: @facing,
    fuss: boom,
    scale: 0.9,
  }
}
