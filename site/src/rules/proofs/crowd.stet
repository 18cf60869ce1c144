// The lemmas behind the crowd's claims.
part of crowd

import ../rhythm { Murmur }

// A thump's two counts, for just the part of the map that's scanned before (x, y).
spec fn Crowd.tally_before(self, x: Int, y: Int, side: Camp, candidate: Spot) -> (Int, Int) {
  (
    @voters.count(it => it.at.is_before(x, y) and is_beside(it, side, candidate)),
    @voters.count(
      it => it.at.is_before(x, y) and is_beside(it, side, candidate) and has_just_landed(it, @now)
    ),
  )
}

// A scan of the floor meets each voter once, so it gets the same counts as a roll call would.
proof fn count_passes_spot(all: Crowd, at: Spot, counts: fn(Voter) -> Bool) {
  claim all.voters.count(it => it.at.is_before(at.x + 1, at.y) and counts(it))
    == all.voters.count(it => it.at.is_before(at.x, at.y) and counts(it))
      + Int(all.floor.holders[at.index()] is some(id) and counts(all.voters[id]))

  if all.floor.holders[at.index()] is some(id) {
    count_differs_at(
      all.voters,
      id,
      it => it.at.is_before(at.x + 1, at.y) and counts(it),
      it => it.at.is_before(at.x, at.y) and counts(it),
    )
  }
}

proof fn silence_gives_no_rhythm(before: Voter, after: Voter, others: [Voter], beat: Beat?) {
  require has_listened(before, after, others, beat), not before.hears_drum(beat)
  require every other in others {
    other.at == before.at or other.posture == :fallen or not other.at.is_within(4, before.at)
  }

  claim identical(after, before) or voter.keeps_own_time(before, after)

  prove every found: Neighbors {
    if listener(before).finds(found, others) { found.murmur == Murmur.silence() }
  }

  prove if voter.is_next_rhythm(before, after, Murmur.silence(), beat) {
    voter.keeps_own_time(before, after)
  }
}
