import random
import ./drum { Drum }

const west = Spot { x: 100, y: 100 }
const east = Spot { x: 200, y: 100 }

// A square of 400 voters at each corner, with the camps in stripes and everyone out of step.
fn rabble(corners: [Spot]) -> Crowd {
  var rng = random.new(7), pairs = List<Pair>()
  for corner in corners {
    for k in 0..200 {
      (x, y) = (corner.x + k % 10 * 2, corner.y + k / 10)
      pairs.push(Pair {
        ability: Ability { natural: i16(rng.between(680, 760)), stride: 4, clumsiness: 100 },
        rhubarb: Start { at: Spot { x, y }, delay: rng.below(720) },
        custard: Start { at: Spot { x: x + 1, y }, delay: rng.below(720) },
      })
    }
  }

  Crowd(pairs)
}

fn hop_in_place(edit crowd: Crowd, milliseconds: Int, drum_at: Spot? = none) {
  var town_drum = Drum()
  for _ in 0..milliseconds / tick {
    if drum_at is some(at) and crowd.now % 600 == 0 { town_drum.strike(at, crowd.now) }
    crowd.advance(town_drum.last, (person, _, _) => :hop(person.at))
  }
}

// The most Rhubarb voters who land together in this much time.
fn best_thump(edit crowd: Crowd, corner: Spot, milliseconds: Int) -> Int {
  var best = 0
  for _ in 0..milliseconds / tick {
    hop_in_place(edit crowd, tick)
    thump = crowd.thump(:rhubarb, Spot { x: corner.x + 10, y: corner.y + 10 })
    expect thump.near == 187  // The other 13 are in the corners, out of reach.
    best = max(best, thump.landed)
  }

  best
}

test "neighbors gradually fall into step" {
  var crowd = rabble([west])
  expect best_thump(edit crowd, west, 500) < 60  // These are first landings, before anyone listens.
  hop_in_place(edit crowd, 60_000)
  expect best_thump(edit crowd, west, 1000) > 150
}

test "the drum sets the tempo of both camps, and changes nothing for those who can't hear" {
  var drummed = rabble([west, east]), quiet = rabble([west, east])
  hop_in_place(edit drummed, 6000, drum_at: Spot { x: 110, y: 110 })
  hop_in_place(edit quiet, 6000)
  expect drummed.voters[..400].all(person => (person.until - person.since - 600).abs() < 10)
  expect drummed.voters[400..] == quiet.voters[400..]
}

test "a thump leaves out the other camp and the fallen" {
  var crowd = rabble([west])
  hop_in_place(edit crowd, 1000)
  for _ in 0..100 {
    crowd.advance(none, (it, _, _) => if it.camp == :rhubarb { :trip(4000) } else { :hop(it.at) })
  }

  expect crowd.thump(:rhubarb, west).landed == 0 and crowd.thump(:custard, west).landed > 0
}

test "a landing thumps a candidate who's within 12 spots, for 120 milliseconds" {
  var crowd = Crowd([
    Pair {
      ability: Ability { natural: 700, stride: 4, clumsiness: 100 },
      rhubarb: Start { at: west, delay: 299 },
      custard: Start { at: east, delay: 299 },
    },
  ])

  hop_in_place(edit crowd, 280)
  expect crowd.thump(:rhubarb, west) == Thump { near: 1, landed: 0 }
  hop_in_place(edit crowd, 20)
  expect [112, 113].map(x => crowd.thump(:rhubarb, Spot { x, y: 100 }).landed) == [1, 0]
  expect crowd.thump(:custard, west) == Thump { near: 0, landed: 0 }
  hop_in_place(edit crowd, 100)
  expect crowd.thump(:rhubarb, west).landed == 1
  hop_in_place(edit crowd, 20)
  expect crowd.thump(:rhubarb, west).landed == 0
}

test "when everyone wants the same spot, one gets it" {
  var crowd = rabble([west])
  for _ in 0..100 { crowd.advance(none, (_, _, _) => :hop(east)) }
  expect crowd.voters.count(person => person.at == east) == 1
}
