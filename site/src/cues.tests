test "the noise of a press waits up to a second for the speakers, and is heard once" {
  (noise, tenths) = (each(Noise.drum, :soft_drum, :honk), each(1, 9, 10))
  var cues = Cues()
  cues.press()
  expect cues.due([:bounce(:custard), noise], 100, are_on: false) == []
  for _ in 1..tenths {
    expect cues.due([:drum, :bounce(:rhubarb)], 100, are_on: false) == []
  }

  expect cues.due([], 100, are_on: true) == (if tenths < 10 { [noise] } else { [] })
  expect cues.due([:fanfare], 100, are_on: true) == [:fanfare]
}

test "a noise doesn't wait for a press that's still to come, or outlast the next" {
  var cues = Cues()
  if each(true, false) { cues.press() }
  expect cues.due([:drum], 100, are_on: false) == []
  cues.press()
  expect cues.due([], 100, are_on: true) == []
}
