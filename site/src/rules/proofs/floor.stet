// A scan of the neighborhood meets each neighbor once, and misses nobody who makes an impression.
part of floor

spec fn Listener.total_before(self, x: Int, y: Int, voters: [Voter], sense: Sense) -> Int {
  voters.sum(other => if other.at.is_before(x, y) { @impression(other, sense) } else { 0 })
}

spec fn Floor.is_scanned_to(self, x: Int, y: Int, ear: Listener, found: Neighbors) -> Bool {
  every voters: List<Voter> {
    if @shows_all_but(ear.at, voters) {
      every sense: Sense { found.total(sense) == ear.total_before(x, y, voters, sense) }
    }
  }
}

// Whether `after` is `before` and the impression of whoever is at `next`.
spec fn Floor.adds(self, next: Spot, ear: Listener, before: Neighbors, after: Neighbors) -> Bool {
  id = @holders[next.index()] else return after == before
  every other: Voter {
    if other.at == next and @shows(id, other) {
      every sense: Sense {
        after.total(sense) == before.total(sense) + ear.impression(other, sense)
      }
    }
  }
}

proof fn scan_passes(
  ground: Floor,
  next: Spot,
  ear: Listener,
  before: Neighbors,
  after: Neighbors,
) {
  require ground.is_scanned_to(next.x, next.y, ear, before)
  require if ground.is_free(ear.at) { ground.adds(next, ear, before, after) }
  claim ground.is_scanned_to(next.x + 1, next.y, ear, after)
}
