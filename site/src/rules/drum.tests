const square = Spot { x: 100, y: 100 }

fn beat_after(taps: [Int]) -> (Int, Int)? {
  var drum = Drum()
  for time in taps { drum.strike(square, time) }
  beat = try drum.last
  (beat.time, beat.period)
}

test "the drum's tempo is the gap between taps" {
  expect beat_after([]) is none
  expect beat_after([50]) == some((50, 720))
  expect beat_after([50, 650]) == some((650, 600))
}

test "a roll, a slow beat and a long pause all give a tempo that people can hop to" {
  expect beat_after([0, 250, 500, 750]) == some((500, 500))
  expect beat_after([0, 1300]) == some((1300, 650))
  expect beat_after([0, 9000]) == some((9000, 720))
}

test "a beat fades with distance, and is soon forgotten" {
  beat = Beat { at: square, time: 0, period: 600 }
  expect [100, 120, 134, 135].map(x => beat.loudness(Spot { x, y: 100 }, 0)) == [193, 127, 1, 0]
  expect beat.loudness(square, 1101) == 0
}
