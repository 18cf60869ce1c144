// Everything that moves, and the clock that moves it.
import shading { Vec2, vec2 }
import ./camera { Camera, Strip }
import ./cast/candidate { Candidates }
import ./cast/ceremony { Ceremony }
import ./cast/drummer { Drummer, Mood }
import ./cast/figure { Figure }
import ./cast/gaggle
import ./cast/ghosts { Ghosts }
import ./election/election { Election }
import ./geometry { nearest_spot }
import ./news { Crier, Names }
import ./rules/camp { Camp }
import ./rules/crowd
import ./rules/drum { Volume }
import ./rules/flights { Family }
import ./rules/race { Race }
import ./rules/spot { Spot }
import ./rules/verdict { Record, Score, Verdict }
import ./town/buildings
import ./town/plan

// A hidden tab gets no frames, and a slow machine few, so no frame counts for more than this.
const longest_frame = 100.0

// The camera stands back for this long, before it closes in on the race.
const opening_seconds = 5.0

// Meanwhile it looks above the middle of town, to keep the starting line clear of the scoreboard.
const opening_center = plan.size / 2 - vec2(0, 50)

// The drum's tempo is shown for this many milliseconds after each beat.
const tempo_time = 3000

// What the camera keeps in view.
pub table Subject | label: Str {
  town            | "Town"
  race            | "Race"
  you             | "You"
}

// Which race comes after this one.
pub type Destination = next_town | recount

// What a person can ask for. Places are in the window, as the camera has them.
// Every gesture begins with a `touch`, and one that goes nowhere ends with a `tap`.
pub type Command =
  | beat
  | touch(Vec2)
  | tap(Vec2)
  | shoo
  | steer(Vec2)
  | toggle(Mood)
  | toggle_lullaby
  | leave(Destination)
  | watch(Subject)
  | look(at: Vec2, drag: Vec2, scale: F32)

pub type Noise = drum | soft_drum | bounce(Camp) | honk | fanfare

// What a touch will do if it turns out to be a tap. A beat keeps the place, time and volume that
// it had at the touch, and walks the drummer too.
type Touch = beat(Spot, Int, Volume) | walk | shoo(Family)

// There's no subject once the camera has been moved by hand. `unspent` is the milliseconds that
// have passed since the last tick. `played_at` is the time of the latest beat, even if that was a
// flourish. `start` is the line-up, which only the proofs remember.
pub type World {
  pub readonly election: Election,
  pub readonly ghosts: Ghosts? = none,
  pub readonly drummer: Drummer,
  pub readonly camera: Camera,
  pub readonly subject: Subject? = :race,
  pub readonly ceremony: Ceremony = Ceremony(),
  pub readonly verdict: Verdict? = none,
  pub readonly record: Record,
  pub readonly leaving_for: Destination? = none,
  crier: Crier,
  candidates: Candidates = Candidates(),
  noises: List<Noise> = [],
  unspent: F32 = 0,
  touched: Touch? = none,
  played_at: Int = 0,
  start: ProofOnly<Election>,
}
  // No command touches a voter or a candidate. Only time does that, a step of the election at a
  // time.
  claim every method except [advance, tick] {
    identical(@election.crowd, old @election.crowd) and @election.race == old @election.race
  }

  // The race without you is the one that the line-up gives if it's left alone. It's the real race
  // until the crowd gets a beat or a goose is shooed, and the ghosts' after that.
  claim if @election.is_left_alone() { @election.is_undrummed(@start) }
  claim if @ghosts is some(other) {
    other.election.is_undrummed(@start)
      and (other.election.ending() is none or other.election.stopwatch == other.election.crowd.now)
  } else if @election.ending() is some(real) {
    @start.ends_undrummed(real)
  } else {
    @election.is_left_alone()
  }

  // The ghosts set out only for a beat or a shoo before the finish, and are never forgotten.
  claim every method except [before_beat, send_ghosts] {
    if old @ghosts is none and @ghosts is not none {
      old @election.ending() is none and not @election.is_left_alone()
    }
  }

  claim every method { old @ghosts is none or @ghosts is not none }

  // During the race they're shown as of this moment, or as they finished.
  claim if @election.ending() is none and @ghosts is some(other) {
    other.shown == other.election.race
      and other.election.crowd.now <= @election.crowd.now
      and (other.election.crowd.now == @election.crowd.now or other.election.ending() is not none)
  }

  // A goose's ten seconds begin just as it's shooed from the ground, and nothing else changes them.
  claim every method {
    every family: Family {
      @election.flights.shooed_at[family] == (old @election).flights.shooed_at[family]
        or (not (old @election).is_flying(family)
          and @election.flights.shooed_at[family] == old @election.crowd.now)
    }
  }

  claim every method except [obey, shoo] { @election.flights == old @election.flights }

  // Only a command begins or ends a tap.
  claim every method except [obey] { @touched == old @touched }

  // A verdict has the true endings of both races, and gives credit just if their results differ.
  claim if @verdict is some(judged) {
    @election.ending() == judged.with_you
      and @start.ends_undrummed(judged.without_you)
      and (judged.credit == :swung) == (judged.with_you.outcome != judged.without_you.outcome)
      and (judged.credit == :slept) == (@ghosts is none)
      and @record.credits.get(@election.town.seed) == judged.credit
  }

  // The record changes only with a verdict, and only for this town. None comes once you've left.
  claim every method { @verdict is not none or identical(@record, old @record) }
  claim every method {
    every town: u32 {
      town == @election.town.seed or @record.credits.get(town) == (old @record).credits.get(town)
    }
  }

  claim every pub method {
    if old @leaving_for is not none or old @verdict is not none { @verdict == old @verdict }
  }
  claim every method {
    identical(@start, old @start) and @election.town.seed == old @election.town.seed
  }

pub fn World.new(take vote: Election, take record: Record = Record()) -> World {
  proved require vote.is_left_alone() and vote.ending() is none
  claim identical(result.start, vote)

  World {
    start: proof_only(vote),
    drummer: Drummer(vote.town.plan.route(plan.starting_line - 0.04)),
    crier: Crier(vote.town.seed),
    election: vote,
    record,
    camera: Camera(opening_center, plan.size.y),
  }
}

pub fn World.next_town(self, votes: Size) -> World {
  proved require votes <= election.votes_each
  claim result.carries_on_from(self)

  @line_up(@election.town.seed +% 1, votes)
}

pub fn World.recount(self, votes: Size) -> World {
  proved require votes <= election.votes_each
  claim result.carries_on_from(self)
  claim identical(result.election, Election(@election.town.seed, votes))

  @line_up(@election.town.seed, votes)
}

// A drum that's down stays down, and any other is silent until it's played. The lullaby and the
// record last too. Every goose is on the ground, and no tap has begun.
spec fn World.carries_on_from(self, last: World) -> Bool {
  (@drummer.mood == :napping) == (last.drummer.mood == :napping)
    and @drummer.mood != :keeping_time
    and @election.is_left_alone()
    and @ghosts is none
    and @verdict is none
    and @touched is none
    and @drummer.volume == last.drummer.volume
    and identical(@record, last.record)
}

fn World.line_up(self, seed: u32, votes: Size) -> World {
  proved require votes <= election.votes_each

  var next = World(Election(seed, votes), copy @record)
  if @drummer.mood == :napping { next.drummer.mood = :napping }
  next.drummer.volume = @drummer.volume
  next.camera.resize(@camera.aspect)
  next
}

pub fn World.seconds(self) -> F32 { (F32(@election.crowd.now) + @unspent) / 1000 }

pub fn World.resize(edit self, aspect: F32, clear: Strip = Strip {}) {
  @camera.resize(aspect, clear)
}

pub fn World.obey(edit self, command: Command) {
  // A touch may yet turn into a drag, so the crowd only gets a beat from a tap that's finished.
  claim if command is not :beat | :tap(_) { @election.drum == old @election.drum }
  claim if command is not :beat and old @drummer.mood != :ready {
    @election.drum == old @election.drum
  }

  // Only a beat, a tap or one of the drum's buttons picks it up.
  claim if command is not :beat | :tap(_) | :toggle(_) { @drummer.mood == old @drummer.mood }

  // A tap does nothing at all unless it began with a touch in this race, and it only ends once.
  claim (@touched is not none)
    == (command is :touch(_) or (old @touched is not none and command is not :tap(_)))
  claim if command is :tap(_) and old @touched is none { identical(self, old self) }

  // Only its own button switches the lullaby.
  claim (@drummer.volume != old @drummer.volume) == (command is :toggle_lullaby)

  // Only G or a finished tap shoos a goose, and then it does nothing else but make it honk.
  claim if @election.flights != old @election.flights {
    command is :shoo | :tap(_)
      and @election.drum == old @election.drum
      and identical(@drummer, old @drummer)
      and @noises == old @noises + [Noise.honk]
  }

  match command {
    :beat => {
      @drummer.mood = :ready
      @strike(nearest_spot(@drummer.at), @drummer.volume)
      @boom()
    }
    :touch(place) if @goose_under(place) is some(family) => @touched = some(:shoo(family))
    :touch(_) if @drummer.mood == :ready => {
      @touched = some(:beat(nearest_spot(@drummer.at), @election.crowd.now, @drummer.volume))
      @boom()  // You hear it at once, since a drum that lags is hard to play.
    }
    :touch(_) => @touched = some(:walk)
    :tap(_) if @touched is none => {}
    :tap(_) if @touched is some(:shoo(family)) => {
      @touched = none
      @shoo(family)
    }
    :tap(place) => {
      if @touched.take() is some(:beat(at, time, volume)) and @drummer.mood == :ready {
        @strike(at, volume, ago: @election.crowd.now - time)
      }

      @drummer.walk_to(@camera.to_town(place))
    }
    :shoo => {
      if @election.goose_to_shoo(nearest_spot(@drummer.at)) is some(family) { @shoo(family) }
    }
    :steer(way) => {
      @drummer.steer(way)
      if @subject != :town { @subject = :you }
    }
    :toggle(mood) => @drummer.mood = if @drummer.mood == mood { :ready } else { mood }
    :toggle_lullaby => @drummer.volume = if @drummer.volume == :loud { :soft } else { :loud }
    :leave(destination) => @leaving_for = destination
    :watch(subject) => @subject = subject
    :look(at, drag, scale) => {
      @subject = none
      @camera.pan_and_zoom(at, drag, scale)
    }
  }
}

fn World.strike(edit self, at: Spot, volume: Volume, ago: Size = 0) {
  @before_beat()
  @election.strike_drum(at, volume, ago)
}

// The goose that a tap would shoo, if it began at this place in the window.
fn World.goose_under(self, place: Vec2) -> Family? {
  gaggle.goose_at(@election, @seconds(), figure.boost(@camera.view()), @camera.to_town(place))
}

fn World.shoo(edit self, family: Family) {
  if @election.is_flying(family) { return }
  @send_ghosts()
  @election.shoo(family)
  @noises.push(:honk)
}

fn World.before_beat(edit self) {
  claim identical(@election, old @election)
    and (@election.ending() is not none or @ghosts is not none)

  @played_at = @election.crowd.now
  @send_ghosts()
}

// The ghosts set out just before the first beat or shoo, unless that's too late to matter.
fn World.send_ghosts(edit self) {
  claim identical(@election, old @election)
    and (@election.ending() is not none or @ghosts is not none)

  if @election.is_left_alone() and @election.race.outcome() is none {
    @ghosts = Ghosts(@election, @candidates)
  }
}

fn World.boom(edit self) {
  @drummer.swing()
  @noises.push(if @drummer.volume == :loud { :drum } else { :soft_drum })
}

pub fn World.advance(edit self, milliseconds: F32) {
  claim crowd.are_same_people(old @election.crowd.voters, @election.crowd.voters)
  claim every side: Camp {
    @election.race.paces(side) >= (old @election.race).paces(side)
  }

  // The drum never plays by itself, unless it's been asked to keep time.
  claim if old @drummer.mood != :keeping_time { @election.drum == old @election.drum }

  // Then the real race is just stepped, whatever the ghosts do and however long the frame was.
  claim if old @drummer.mood != :keeping_time {
    identical((old @election).left_until(@election.crowd.now), some(@election))
  }

  // Nor is the drum picked up as time goes by, unless a key is walking the drummer.
  claim if not old @drummer.is_steered() { @drummer.mood == old @drummer.mood }

  passed = milliseconds.clamp(0, longest_frame)
  @unspent += passed
  while @unspent >= crowd.tick {
    invariant if old @drummer.mood != :keeping_time { @election.drum == old @election.drum }
    invariant if old @drummer.mood != :keeping_time {
      identical((old @election).left_until(@election.crowd.now), some(@election))
    }

    invariant if old @ghosts is none and @ghosts is not none { not @election.is_left_alone() }

    @tick()
    @unspent -= crowd.tick
  }

  for side in Camp.all {
    takes_off = @candidates.advance(side, @election.race, passed / 1000)
    if takes_off { @noises.push(:bounce(side)) }
  }

  if edit @ghosts is some(other) { other.bounce_along(passed / 1000) }
  @drummer.advance(passed / 1000)
  @hold_ceremony(passed / 1000)
  @aim_camera(passed / 1000)
}

fn World.tick(edit self) {
  // The real race takes its own step, which the ghosts have no part in.
  claim election.stepped(old @election) is some(alone)
    and identical(@election.crowd, alone.crowd)
    and @election.race == alone.race
    and (old @drummer.mood == :keeping_time or identical(@election, alone))

  @crier.follow_race(@election)
  if @election.race.outcome() is none and edit @ghosts is some(other) { other.keep_up() }
  prove if @ghosts is some(other) { other.election.is_undrummed(@start) }
  @election.step()
  prove if @election.is_left_alone() { @election.is_undrummed(@start) }
  if @drummer.mood == :keeping_time and @election.drum.is_due(@election.crowd.now) {
    @before_beat()
    @election.repeat_beat(nearest_spot(@drummer.at), @drummer.volume)
    @boom()
  }
}

fn World.hold_ceremony(edit self, seconds: F32) {
  outcome = @election.race.outcome() else return
  if not @ceremony.has_begun() { @noises.push(:fanfare) }
  previous = @ceremony.line()
  @ceremony.advance(seconds, has_verdict: @verdict is not none)
  line = @ceremony.line()
  if line == ceremony.verdict_line and @verdict is none and @leaving_for is none { @give_verdict() }
  if line > previous { @noises.push(:honk) }
  @crier.proclaim(line, outcome, @verdict)
  if @ceremony.is_over() and @leaving_for is none { @leaving_for = :next_town }
}

// Whether the real race is over, and the race without you isn't.
pub fn World.is_counting(self) -> Bool {
  @election.ending() is not none and @ghosts is some(other) and other.election.ending() is none
}

// Runs the race without you on by a tick, if the verdict is waiting for it.
pub fn World.count_on(edit self) {
  claim identical(@election, old @election)

  if @is_counting() and edit @ghosts is some(other) { other.run_on() }
}

fn World.give_verdict(edit self) {
  real = @election.ending() else return
  if @is_counting() { return }
  judged = Verdict(real, @ghosts?.election.ending())
  @record.enter(@election.town.seed, judged.credit)
  @verdict = judged
}

// The noises that have been made since this was last called.
pub fn World.take_noises(edit self) -> List<Noise> { replace(edit @noises, []) }

pub fn World.steps(self) -> Vec2 { buildings.town_hall_steps(@election.town.plan) }

// All that the page shows in words. `stopwatch` is in milliseconds, and `tempo` in beats a minute.
pub data Report {
  town: u32,
  score: Score?,
  names: Names,
  race: Race,
  ghosts: Race?,
  stopwatch: Int,
  bulletin: Text,
  mood: Mood,
  volume: Volume,
  tempo: Int?,
  subject: Subject?,
}

pub fn World.report(self) -> Report {
  Report {
    town: @election.town.seed,
    score: @record.score(),
    names: @crier.names,
    race: @election.race,
    ghosts: @ghosts?.shown,
    stopwatch: @election.stopwatch,
    bulletin: @crier.words,
    mood: @drummer.mood,
    volume: @drummer.volume,
    tempo: @tempo(),
    subject: @subject,
  }
}

fn World.tempo(self) -> Int? {
  beat = try @election.drum.last
  if @election.crowd.now - @played_at < tempo_time { beat.per_minute() } else { none }
}

pub fn World.figures(self) -> List<Figure> {
  boost = figure.boost(@camera.view())
  var cast = @candidates.figures(@election, boost)
  if @election.race.outcome() is some(outcome) {
    winner: Figure? = if outcome is :won(side) { cast.remove(Int(side)) } else { none }
    cast += ceremony.figures(winner, @steps(), @ceremony.seconds)
  } else if @ghosts is some(other) {
    cast += other.figures(boost)
  }

  cast + [@drummer.figure(@seconds())] + gaggle.figures(@election, @seconds(), boost)
}

fn World.aim_camera(edit self, seconds: F32) {
  match @subject else return {
    :town => @camera.glide(plan.size / 2, plan.size + vec2(20, 60), seconds)
    :you => @camera.glide(@drummer.at, vec2(100, 110), seconds * 2)
    :race if @ceremony.has_begun() => @camera.glide(@steps() + vec2(0, 6), vec2(80, 120), seconds)
    :race if @seconds() < opening_seconds => @camera.glide(opening_center, vec2(300, 380), seconds)
    :race => {
      // It hangs back a little, since the crowd is behind the candidates.
      var points = Camp.all.map(side => @election.whereabouts(side, lag: 3200))

      // A candidate may be drawn to one side of their ring, or still on the way to it.
      boost = figure.boost(@camera.view())
      var feet = @candidates.figures(@election, boost).map(it => it.foot)
        + Camp.all.map(side => @election.whereabouts(side))
      if @drummer.mood == :keeping_time {
        points.push(@drummer.at)
        feet.push(@drummer.at)
      }

      @camera.frame(points, vec2(130, 150), feet.flat_map(foot => room_at(foot, boost)), seconds)
    }
  }
}

// Two corners of the room that someone needs to stand here, to keel over and to be bounced.
fn room_at(foot: Vec2, boost: F32) -> List<Vec2> {
  [foot - vec2(10, 15) * boost - vec2(4, 12), foot + vec2(10, 4) * boost + vec2(4, 3)]
}
