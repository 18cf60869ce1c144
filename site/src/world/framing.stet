// Where the camera points.
part of world

// The camera stands back for this long, before it closes in on the race.
const opening_seconds = 5.0

// Meanwhile it looks above the middle of town, to keep the starting line clear of the scoreboard.
const opening_center = plan.size / 2 - vec2(0, 50)

// What the camera keeps in view.
pub table Subject | label: Str {
  town            | "Town"
  race            | "Race"
  you             | "You"
}

pub fn World.resize(edit self, aspect: F32, clear: Strip = Strip {}) {
  @camera.resize(aspect, clear)
}

fn World.aim_camera(edit self, seconds: F32) {
  match @subject else return {
    :town => @camera.glide(plan.size / 2, plan.size + vec2(20, 60), seconds)
    :you => @camera.glide(@drummer.at, vec2(100, 110), seconds * 2)
    :race if @ceremony.has_begun() => @camera.glide(@steps() + vec2(0, 6), vec2(80, 120), seconds)
    :race if @seconds() < opening_seconds => @camera.glide(opening_center, vec2(300, 380), seconds)
    :race => {
      // It hangs back a little, since the crowd is behind the candidates.
      var points = Camp.all.map(side => @election.whereabouts(side, lag: 3200))

      // A candidate may be drawn to one side of their ring, or still on the way to it.
      boost = figure.boost(@camera.view())
      var feet = @candidates.figures(@election, boost).map(it => it.foot)
        + Camp.all.map(side => @election.whereabouts(side))
      if @drummer.mood == :keeping_time {
        points.push(@drummer.at)
        feet.push(@drummer.at)
      }

      @camera.frame(points, vec2(130, 150), feet.flat_map(foot => room_at(foot, boost)), seconds)
    }
  }
}

// Two corners of the room that someone needs to stand here, to keel over and to be bounced.
fn room_at(foot: Vec2, boost: F32) -> List<Vec2> {
  [foot - vec2(10, 15) * boost - vec2(4, 12), foot + vec2(10, 4) * boost + vec2(4, 3)]
}
