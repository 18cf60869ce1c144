// Where the camera points. Sizes are in spots. A view shows at least its size, and more in one
// direction if the window has another shape.
part of world

// The camera stands back for this long, before it closes in on the race.
const opening_seconds = 5.0

// Meanwhile it looks above the middle of town, to keep the starting line clear of the scoreboard.
// The view is taller than the town but not as wide, or on a phone the town would be tiny.
const opening_center = plan.size / 2 - vec2(0, 50)
const opening_view = vec2(300, 380)

// The Town view's margin is deeper than it's wide, since the panels are above and below.
const town_margin = vec2(20, 60)

// The You view has room for all who can hear a loud beat. You walk much faster than a candidate is
// bounced, so it glides this many times as fast as the others.
const drummer_view = vec2(100, 110)
const drummer_haste = 2.0

// This view has the town hall, which is behind its steps, and the crowd in front of them.
const ceremony_view = vec2(80, 120)
const ceremony_offset = vec2(0, 6)

// The Race view hangs back by this many paces, since the crowd is behind the candidates, and has
// this much to spare for showing that crowd.
const race_lag = 3200.0
const race_margin = vec2(130, 150)

// A figure reaches this far from its foot, however it tumbles or keels over. That grows as it's
// drawn larger than life.
const reach_above = vec2(10, 15)
const reach_below = vec2(10, 4)

// This is for the height of a bounce, and for moving on before the view has caught up. Neither
// grows with the figure.
const leeway_above = vec2(4, 12)
const leeway_below = vec2(4, 3)

// What the camera keeps in view.
pub table Subject | label: Str {
  town            | "Town"
  race            | "Race"
  you             | "You"
}

pub fn World.resize(edit self, aspect: F32, clear: Strip = Strip {}) {
  @camera.resize(aspect, clear)
}

fn World.aim_camera(edit self, seconds: F32) {
  match @subject else return {
    :town => @camera.glide(plan.size / 2, plan.size + town_margin, seconds)
    :you => @camera.glide(@drummer.at, drummer_view, seconds * drummer_haste)
    :race if @ceremony.has_begun() =>
      @camera.glide(@steps() + ceremony_offset, ceremony_view, seconds)
    :race if @seconds() < opening_seconds => @camera.glide(opening_center, opening_view, seconds)
    :race => @frame_race(seconds)
  }
}

fn World.frame_race(edit self, seconds: F32) {
  var points = Camp.all.map(side => @election.whereabouts(side, lag: race_lag))

  // A candidate may be drawn to one side of their ring, or still on the way to it.
  boost = figure.boost(@camera.view())
  var feet = @candidates.figures(@election, boost).map(it => it.foot)
    + Camp.all.map(side => @election.whereabouts(side))
  if @drummer.mood == :keeping_time {
    points.push(@drummer.at)
    feet.push(@drummer.at)
  }

  @camera.frame(points, race_margin, feet.flat_map(foot => room_at(foot, boost)), seconds)
}

// Two corners of the room that someone needs to stand here, to keel over and to be bounced.
fn room_at(foot: Vec2, boost: F32) -> List<Vec2> {
  [foot - reach_above * boost - leeway_above, foot + reach_below * boost + leeway_below]
}
