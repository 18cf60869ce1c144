// Everything that moves, and the clock that moves it.
import shading { Vec2, vec2 }
import ./camera { Camera }
import ./cast/candidate { Candidate }
import ./cast/figure { Figure }
import ./election/election { Election }
import ./rules/camp { Camp }
import ./rules/crowd
import ./town/plan

// A hidden tab gets no frames, and a slow machine few, so no frame counts for more than this.
const longest_frame = 100.0

// The camera shows the whole town for this long, before it closes in on the race.
const opening_seconds = 5.0

// What the camera keeps in view.
pub table Subject | label: Str {
  town            | "Town"
  race            | "Race"
}

// What a person can ask for. Places are in the window, as the camera has them.
pub type Command = watch(Subject) | look(at: Vec2, drag: Vec2, scale: F32)

// There's no subject once the camera has been moved by hand. `unspent` is the milliseconds that
// have passed since the last tick.
pub type World {
  pub readonly election: Election,
  pub readonly camera: Camera,
  pub readonly subject: Subject? = :race,
  candidates: List<Candidate>,
  unspent: F32 = 0,
}

pub fn World.new(take vote: Election) -> World {
  World {
    election: vote,
    camera: Camera(plan.size / 2, plan.size.y),
    candidates: Camp.all.map(side => Candidate(side)),
  }
}

pub fn World.seconds(self) -> F32 { (F32(@election.crowd.now) + @unspent) / 1000 }

pub fn World.resize(edit self, aspect: F32) { @camera.resize(aspect) }

pub fn World.obey(edit self, command: Command) {
  match command {
    :watch(subject) => @subject = subject
    :look(at, drag, scale) => {
      @subject = none
      @camera.pan_and_zoom(at, drag, scale)
    }
  }
}

pub fn World.advance(edit self, milliseconds: F32) {
  passed = milliseconds.clamp(0, longest_frame)
  @unspent += passed
  while @unspent >= crowd.tick {
    @election.step()
    @unspent -= crowd.tick
  }

  for side in Camp.all {
    @candidates[Int(side)].advance(@election.race.paces(side), passed / 1000)
  }

  @aim_camera(passed / 1000)
}

pub fn World.figures(self) -> List<Figure> { @candidates.map(hopeful => hopeful.figure(@election)) }

fn World.aim_camera(edit self, seconds: F32) {
  match @subject else return {
    :town => @camera.glide(plan.size / 2, plan.size + vec2(20, 60), seconds)
    :race if @seconds() < opening_seconds => @camera.glide(plan.size / 2, plan.size, seconds)
    :race => {
      // It hangs back a little, since the crowd is behind the candidates.
      (first, second) =
        (@election.whereabouts(:rhubarb, lag: 3000), @election.whereabouts(:custard, lag: 3000))
      @camera.glide(first.mix(second, 0.5), (first - second).abs() + vec2(140, 150), seconds)
    }
  }
}
