// A scan of the floor meets each voter once, so it gets the same counts as a roll call would.
part of crowd

// A thump's two counts, for just the part of the map that's scanned before (x, y).
spec fn Crowd.tally_before(self, x: Int, y: Int, side: Camp, candidate: Spot) -> (Int, Int) {
  (
    @voters.count(it => it.at.is_before(x, y) and is_beside(it, side, candidate)),
    @voters.count(
      it => it.at.is_before(x, y) and is_beside(it, side, candidate) and has_just_landed(it, @now)
    ),
  )
}

proof fn count_passes_spot(all: Crowd, at: Spot, counts: fn(Voter) -> Bool) {
  claim all.voters.count(it => it.at.is_before(at.x + 1, at.y) and counts(it))
    == all.voters.count(it => it.at.is_before(at.x, at.y) and counts(it))
      + Int(all.floor.holders[at.index()] is some(id) and counts(all.voters[id]))

  if all.floor.holders[at.index()] is some(id) {
    count_differs_at(
      all.voters,
      id,
      it => it.at.is_before(at.x + 1, at.y) and counts(it),
      it => it.at.is_before(at.x, at.y) and counts(it),
    )
  }
}
