// Playing the drum. You hear a beat at once, and the crowd may get it later, or never.
part of world

// The drum's tempo is shown for this many milliseconds after each beat.
const tempo_time = 3000

fn World.strike(edit self, at: Spot, volume: Volume, ago: Size = 0) {
  @before_beat()
  @election.strike_drum(at, volume, ago)
}

fn World.before_beat(edit self) {
  claim identical(@election, old @election)
    and (@election.ending() is not none or @ghosts is not none)

  @played_at = @election.crowd.now
  @send_ghosts()
}

fn World.boom(edit self) {
  @drummer.swing()
  @noises.push(if @drummer.volume == :loud { :drum } else { :soft_drum })
}

fn World.tempo(self) -> Int? {
  beat = try @election.drum.last
  if @election.crowd.now - @played_at < tempo_time { beat.per_minute() } else { none }
}
