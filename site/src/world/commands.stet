// What a person can ask for, and what comes of it.
part of world

// Places are in the window, as the camera has them. Every gesture on the town begins with a
// `touch`, and one that goes nowhere ends with a `tap`.
pub type Command =
  | beat
  | touch(Vec2)
  | tap(Vec2)
  | shoo
  | steer(Vec2)
  | toggle(Mood)
  | toggle_lullaby
  | leave(Destination)
  | watch(Subject)
  | look(at: Vec2, drag: Vec2, scale: F32)

// What a touch will do if it turns out to be a tap. A beat keeps the place, time and volume that
// it had at the touch, and walks the drummer too.
type Touch = beat(Spot, Int, Volume) | walk | shoo(Family)

pub fn World.obey(edit self, command: Command) {
  // A touch may yet turn into a drag, so the crowd only gets a beat from a tap that's finished.
  claim if command is not :beat | :tap(_) { @election.drum == old @election.drum }
  claim if command is not :beat and old @drummer.mood != :ready {
    @election.drum == old @election.drum
  }

  // Only a beat, a tap or one of the drum's buttons picks it up.
  claim if command is not :beat | :tap(_) | :toggle(_) { @drummer.mood == old @drummer.mood }

  // A tap does nothing at all unless it began with a touch in this race, and it only ends once.
  claim (@touched is not none)
    == (command is :touch(_) or (old @touched is not none and command is not :tap(_)))
  claim if command is :tap(_) and old @touched is none { identical(self, old self) }

  // Only its own button switches the lullaby.
  claim (@drummer.volume != old @drummer.volume) == (command is :toggle_lullaby)

  // Only G or a finished tap shoos a goose, and then it does nothing else but make it honk.
  claim if @election.flights != old @election.flights {
    command is :shoo | :tap(_)
      and @election.drum == old @election.drum
      and identical(@drummer, old @drummer)
      and @noises == old @noises + [Noise.honk]
  }

  match command {
    :beat => {
      @drummer.mood = :ready
      @strike(nearest_spot(@drummer.at), @drummer.volume)
      @boom()
    }
    :touch(place) if @goose_under(place) is some(family) => @touched = some(:shoo(family))
    :touch(_) if @drummer.mood == :ready => {
      @touched = some(:beat(nearest_spot(@drummer.at), @election.crowd.now, @drummer.volume))
      @boom()  // You hear it at once, since a drum that lags is hard to play.
    }
    :touch(_) => @touched = some(:walk)
    :tap(_) if @touched is none => {}
    :tap(_) if @touched is some(:shoo(family)) => {
      @touched = none
      @shoo(family)
    }
    :tap(place) => {
      if @touched.take() is some(:beat(at, time, volume)) and @drummer.mood == :ready {
        @strike(at, volume, ago: @election.crowd.now - time)
      }

      @drummer.walk_to(@camera.to_town(place))
    }
    :shoo => {
      if @election.goose_to_shoo(nearest_spot(@drummer.at)) is some(family) { @shoo(family) }
    }
    :steer(way) => {
      @drummer.steer(way)
      if @subject != :town { @subject = :you }
    }
    :toggle(mood) => @drummer.mood = if @drummer.mood == mood { :ready } else { mood }
    :toggle_lullaby => @drummer.volume = if @drummer.volume == :loud { :soft } else { :loud }
    :leave(destination) => @leaving_for = destination
    :watch(subject) => @subject = subject
    :look(at, drag, scale) => {
      @subject = none
      @camera.pan_and_zoom(at, drag, scale)
    }
  }
}
