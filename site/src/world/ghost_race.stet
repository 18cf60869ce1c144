// When the race without you begins, and how it is run out after the real one.
part of world

// The ghosts set out just before the first beat or shoo, unless that's too late to matter.
fn World.send_ghosts(edit self) {
  claim identical(@election, old @election)
    and (@election.ending() is not none or @ghosts is not none)

  if @election.is_left_alone() and @election.race.outcome() is none {
    @ghosts = Ghosts(@election, @candidates)
  }
}

// Whether the real race is over, and the race without you isn't.
pub fn World.is_counting(self) -> Bool {
  @election.ending() is not none and @ghosts is some(other) and other.election.ending() is none
}

// Runs the race without you on by a tick, if the verdict is waiting for it.
pub fn World.count_on(edit self) {
  claim identical(@election, old @election)

  if @is_counting() and edit @ghosts is some(other) { other.run_on() }
}
