const able = Ability { natural: 700, stride: 4, clumsiness: 100 }
const silence = Murmur.silence()
const here = Spot { x: 50, y: 50 }
const next_door = Spot { x: 51, y: 50 }

// How long a voter's hop takes, after they land at time 300.
fn hop_time(beat: Beat?, side: Camp = :rhubarb) -> Int {
  var voter = Voter(side, able, here, 299)
  voter.carry_on(:hop(here), silence, beat)
  voter.until - voter.since
}

test "a voter follows the drum only within earshot" {
  expect hop_time(none) == 700
  expect hop_time(Beat { at: next_door, time: 200, period: 700 }) == 601
  expect hop_time(Beat { at: Spot { x: 85, y: 50 }, time: 200, period: 700 }) == 700
}

test "either camp hears a soft beat from 8 spots away but not 9, and a loud one from 34" {
  side = each(Camp.all)
  (volume, reach) = each((drum.Volume.soft, 8), (drum.Volume.loud, 34))
  beat = Beat { at: Spot { x: 50 + reach, y: 50 }, time: 200, period: 700, volume }
  expect hop_time(beat, side) == 650
  expect hop_time(Beat { ..beat, at: Spot { x: 51 + reach, y: 50 } }, side) == 700
}

test "a beat that's been forgotten does nothing, however near it was" {
  expect hop_time(Beat { at: next_door, time: -800, period: 500 }) != 700

  // The last of these would seem to be just now, if only the low bits of its time were read.
  expect hop_time(Beat { at: next_door, time: each(-801, -40_000, 300 - 65_536), period: 500 })
    == 700
}

test "a voter who trips lies still, gets up, and can't be tripped on the way up" {
  var voter = Voter(:rhubarb, able, here, 0)
  voter.carry_on(:hop(next_door), silence, none)
  voter.carry_on(:trip(3000), silence, none)
  expect (voter.posture, voter.until) == (:fallen, 3701)
  expect not voter.has_landed_after(0)

  voter.carry_on(:hop(here), silence, none)
  expect (voter.posture, voter.at) == (:rising, next_door)
  voter.carry_on(:trip(3000), silence, none)
  expect voter.has_landed_after(4400) and not voter.has_landed_after(4401)
}
