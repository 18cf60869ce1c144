// The voters, as the GPU sees them. It's told of each hop once, and plays it out by itself.
import gpu
import graphics { RenderPass }
import math { pi }
import shading { Rgba, Vec2, abs, direction, fract, random, saturate, sin, smoothstep, vec2 }
import ../geometry { box, disc, middle_of, stroke }
import ../rules/camp { Camp }
import ../rules/crowd { Crowd }
import ../rules/rhythm
import ../rules/voter { Posture, Voter }
import ./lens { Card, Lens }
import ./paint { Paint }
import ./palette

// Times are in seconds. `looks` is a random number from 0 to 1, which a voter keeps for life.
pub data Hopper {
  from: Vec2,
  to: Vec2,
  since: F32,
  until: F32,
  camp: Camp,
  posture: Posture,
  zeal: F32,
  looks: F32,
}

// Everyone stands a little off the middle of their spot, which hides the grid.
fn Hopper.of(person: Voter, id: Size) -> Hopper {
  askew = (vec2(random(3 * id), random(3 * id + 1)) - 0.5) * 0.7
  Hopper {
    from: middle_of(person.from) + askew,
    to: middle_of(person.at) + askew,
    since: F32(person.since) / 1000,
    until: F32(person.until) / 1000,
    camp: person.camp,
    posture: person.posture,
    zeal: F32(person.rhythm.zeal) / rhythm.full_zeal,
    looks: random(3 * id + 2),
  }
}

pub type Hoppers { pub readonly all: gpu.Buffer<Hopper>, updated_at: Int }

pub fn Hoppers.new(everyone: Crowd) -> Hoppers {
  all = List.filled_by(everyone.voters.size, id => Hopper.of(everyone.voters[id], id))
  Hoppers { all: gpu.Buffer.of(all), updated_at: everyone.now }
}

// Sends just the hops that have begun since the last frame, which is about one in forty.
pub fn Hoppers.catch_up(edit self, everyone: Crowd) {
  var news = List<Hopper>(), places = List.filled(everyone.voters.size, i32(-1))
  for id, person in everyone.voters {
    if person.since <= @updated_at { continue }
    places[id] = i32(news.size)
    news.push(Hopper.of(person, id))
  }

  @updated_at = everyone.now
  if news.is_empty() { return }
  (sent, place_in_sent) = (gpu.Buffer.of(news), gpu.Buffer.of(places))
  @all.each((id, edit hopper) => {
    if place_in_sent.items().get(id) is some(k) and sent.items().get(k) is some(next) {
      hopper = next
    }
  })
}

pub fn Hoppers.draw(self, edit pass: RenderPass, eye: Lens) {
  eye.stand(
    edit pass,
    @all,
    hopper => hopper.card(eye.time),
    (hopper, point) => hopper.color_at(point, eye),
  )
}

// A hop begins with this share of its time spent squashed on the ground.
const crouch = 0.2

fn Hopper.progress(self, time: F32) -> F32 { saturate((time - @since) / (@until - @since)) }

// This goes from 0 to 1 as a voter keels over, and back as they get up.
fn Hopper.sprawl(self, time: F32) -> F32 {
  if @posture == :fallen { smoothstep(0, 0.25, min(time - @since, @until - time)) } else { 0 }
}

fn Hopper.card(self, time: F32) -> Card {
  flight = saturate((@progress(time) - crouch) / (1 - crouch))
  sprawl = @sprawl(time)

  // The fallen lie at different heights, so that they pile up.
  lift = if @posture == :fallen {
    sprawl * fract(@looks * 7) * 1.3
  } else {
    5 * flight * (1 - flight)
  }

  half_width = 0.8 + sprawl * 0.6
  Card {
    foot: @from.mix(@to, flight),
    lift,
    top_left: vec2(-half_width, -2.1),
    bottom_right: vec2(half_width, 0.4),
  }
}

fn Hopper.color_at(self, on_card: Vec2, eye: Lens) -> Rgba? {
  sprawl = @sprawl(eye.time)
  squash = sin(saturate(@progress(eye.time) / crouch) * pi) * (1 - sprawl) * 0.25
  giggle = sin(eye.time * 24 + @looks * 90) * 0.16
  tilt =
    sprawl * ((if fract(@looks * 13) < 0.5 { -1 } else { 1 }) * (1.2 + fract(@looks * 31)) + giggle)
  waist = vec2(0, -0.7)
  point = ((on_card - waist).rotate(direction(tilt)) + waist) / vec2(1 + squash, 1 - squash)

  // From afar, outlines would turn the confetti to mud.
  detail = smoothstep(0.28, 0.08, eye.pixel)
  var paint = Paint { blur: eye.pixel * 0.8, line: detail * 0.2 - 0.14 }

  // A sack is brightest when it's freshly floured.
  glow = max(smoothstep(0.7, 0.2, @progress(eye.time)), max(sprawl, detail * 0.6))
  sack = palette.shade_of(@camp).mix(palette.of(@camp), glow).mix(palette.cream, sprawl * 0.25)
  paint.outlined(
    box(point, vec2(0, -0.55), vec2(0.5 + point.y * 0.12, 0.55), 0.28),
    sack * (0.9 - point.x * 0.35),
  )
  paint.fill(stroke(point, vec2(-0.33, -0.88), vec2(0.33, -0.88), 0.04), palette.ink, detail * 0.6)
  paint.outlined(disc(point, vec2(0, -1.3), 0.33), sack.mix(palette.skin(@looks), detail))
  @paint_face(edit paint, point - vec2(0, -1.3), detail, sprawl)
  paint.finish()
}

fn Hopper.paint_face(self, edit paint: Paint, point: Vec2, detail: F32, laughter: F32) {
  cap = min(max(point.length() - 0.37, point.y + 0.11), disc(point, vec2(0, -0.43), 0.1))

  // A cap turns the drum's color while its wearer has the drum's rhythm.
  paint.fill(
    cap,
    palette.of(@camp).mix(palette.drum, smoothstep(0.05, 0.2, @zeal) * detail * detail),
  )
  eyes = disc(vec2(abs(point.x), point.y), vec2(0.12, -0.01), 0.045)
  mouth = max(disc(point, vec2(0, 0.09), 0.1 + laughter * 0.09), 0.1 - point.y)
  paint.fill(min(eyes, mouth), palette.ink, detail)
}
