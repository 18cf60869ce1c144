// Leaving one race for another, and what you take with you.
part of world

// Which race comes after this one.
pub type Destination = next_town | recount

pub fn World.next_town(self, votes: Size) -> World {
  proved require votes <= election.votes_each
  claim result.carries_on_from(self)

  @line_up(@election.town.seed +% 1, votes)
}

pub fn World.recount(self, votes: Size) -> World {
  proved require votes <= election.votes_each
  claim result.carries_on_from(self)
  claim identical(result.election, Election(@election.town.seed, votes))

  @line_up(@election.town.seed, votes)
}

// A drum that's down stays down, and any other is silent until it's played. The lullaby and the
// record last too. Every goose is on the ground, and no tap has begun.
spec fn World.carries_on_from(self, last: World) -> Bool {
  (@drummer.mood == :napping) == (last.drummer.mood == :napping)
    and @drummer.mood != :keeping_time
    and @election.is_left_alone()
    and @ghosts is none
    and @verdict is none
    and @touched is none
    and @drummer.volume == last.drummer.volume
    and identical(@record, last.record)
}

fn World.line_up(self, seed: u32, votes: Size) -> World {
  proved require votes <= election.votes_each

  var next = World(Election(seed, votes), copy @record)
  if @drummer.mood == :napping { next.drummer.mood = :napping }
  next.drummer.volume = @drummer.volume
  next.camera.resize(@camera.aspect)
  next
}
