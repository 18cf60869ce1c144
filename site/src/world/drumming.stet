// Playing the drum. You hear a beat at once, and the crowd may get it later, or never.
part of world

// The drum's tempo is shown for this many milliseconds after each beat.
const tempo_time = 3000

// Gives the crowd a beat that you played `ago` milliseconds ago.
fn World.strike(edit self, at: Spot, volume: Volume, ago: Size = 0) {
  @send_ghosts()
  @election.strike_drum(at, volume, ago)
  @show_tempo()
}

// Plays a beat in the last tempo, if the drummer is keeping time and one is due.
fn World.keep_time(edit self) {
  if @drummer.mood != :keeping_time or not @election.drum.is_due(@election.crowd.now) { return }
  @send_ghosts()
  @election.repeat_beat(nearest_spot(@drummer.at), @drummer.volume)
  @show_tempo()
  @boom()
}

// The sight and the sound of a beat. The crowd gets nothing from this.
fn World.boom(edit self) {
  @drummer.swing()
  @noises.push(if @drummer.volume == :loud { :drum } else { :soft_drum })
}

// It shows even after a flourish, which came too soon for the crowd.
fn World.show_tempo(edit self) { @tempo_shows_until = @election.crowd.now + tempo_time }

// What the tempo's label says, in beats a minute.
fn World.tempo(self) -> Int? {
  beat = try @election.drum.last
  if @election.crowd.now < @tempo_shows_until { beat.per_minute() } else { none }
}
