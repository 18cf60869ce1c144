const square = Spot { x: 100, y: 100 }

fn beat_after(taps: [Int], volume: Volume = :loud) -> (Int, Int)? {
  var drum = Drum()
  for time in taps { drum.strike(square, time, volume) }
  beat = try drum.last
  (beat.time, beat.period)
}

test "the drum's tempo is the gap between taps" {
  expect beat_after([]) is none
  expect beat_after([50]) == some((50, 720))
  expect beat_after([50, 650]) == some((650, 600))
}

test "a roll, a slow beat and a long pause all give a tempo that people can hop to" {
  expect beat_after([0, 250, 500, 750]) == some((500, 500))
  expect beat_after([0, 1300]) == some((1300, 650))
  expect beat_after([0, 9000]) == some((9000, 720))
}

test "a beat fades with distance, and is soon forgotten" {
  beat = Beat { at: square, time: 0, period: 600 }
  expect [100, 120, 134, 135].map(x => beat.loudness(Spot { x, y: 100 }, 0)) == [193, 127, 1, 0]
  expect beat.loudness(square, 1101) == 0
}

test "a soft beat is as loud at its center, and fades in the same way to its own edge" {
  loud = Beat { at: square, time: 0, period: 600 }
  soft = Beat { ..loud, volume: :soft }
  expect [100, 104, 108, 109].map(x => soft.loudness(Spot { x, y: 100 }, 0)) == [193, 145, 1, 0]
  expect loud.loudness(Spot { x: 117, y: 100 }, 0) == 145  // That's halfway out too.
  expect soft.loudness(square, 1101) == 0
}

test "a gap that a loud beat would halve gives a soft one the slowest tempo, and no other differs" {
  for gap in 0..3000 {
    (loud, soft) = (beat_after([0, 500, 500 + gap]), beat_after([0, 500, 500 + gap], :soft))
    if 1000 < gap <= 2001 {
      expect loud == some((500 + gap, gap / 2)) and soft == some((500 + gap, 1000))
    } else {
      expect soft == loud
    }
  }
}

test "a flourish leaves the last beat its reach" {
  (first, second) = each((Volume.soft, Volume.loud), (Volume.loud, Volume.soft))
  var drum = Drum()
  drum.strike(square, 0, first)
  drum.strike(square, 419, second)
  expect drum.last?.volume == first
}
