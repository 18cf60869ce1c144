test "the noise of a press waits up to a second for the speakers, and is heard once" {
  (noise, tenths) = (each(Noise.drum, :soft_drum, :honk), each(1, 9, 10))
  var cues = Cues()
  cues.press(by_finger: false)
  expect cues.due([:bounce(:custard), noise], 100, are_on: false) == []
  for _ in 1..tenths {
    expect cues.due([:drum, :bounce(:rhubarb)], 100, are_on: false) == []
  }

  expect cues.due([], 100, are_on: true) == (if tenths < 10 { [noise] } else { [] })
  expect cues.due([:fanfare], 100, are_on: true) == [:fanfare]
}

test "a noise doesn't wait for a press that's still to come, or outlast the next" {
  var cues = Cues()
  if each(true, false) { cues.press(by_finger: false) }
  expect cues.due([:drum], 100, are_on: false) == []
  cues.press(by_finger: false)
  expect cues.due([], 100, are_on: true) == []
}

test "a finger's beat waits however long it's held, and then for up to a second" {
  tenths = each(0, 9, 10)
  var cues = Cues()
  cues.press(by_finger: true)
  expect cues.due([:soft_drum], 100, are_on: false) == []
  expect cues.due([:honk], 60_000, are_on: false) == []
  cues.lift(by_finger: true)
  expect cues.due([], tenths * 100, are_on: false) == []
  expect cues.due([], 100, are_on: true) == (if tenths < 10 { [:soft_drum] } else { [] })
}

test "a press that's canceled is never heard, and doesn't hold up the next" {
  by_finger = each(true, false)
  var cues = Cues()
  cues.press(by_finger)
  expect cues.due([:drum], 100, are_on: false) == []
  cues.cancel(by_finger)
  expect cues.due([], 100, are_on: true) == []

  cues.press(by_finger: false)
  expect cues.due([:honk], 100, are_on: false) == []
  expect cues.due([], 100, are_on: true) == [:honk]
}

test "a finger on a goose gives its own honk, and not the swearing-in's" {
  is_shooed = each(true, false)
  var cues = Cues()
  cues.press(by_finger: true)
  expect cues.due([:fanfare, :honk], 100, are_on: false) == []
  cues.lift(by_finger: true)
  if is_shooed { expect cues.due([:honk], 100, are_on: false) == [] }
  expect cues.due([], 100, are_on: true) == (if is_shooed { [:honk] } else { [] })
}

test "a finger's beat sounds at the touch if it can, and otherwise not before the lift" {
  is_allowed = each(true, false)
  var cues = Cues()
  cues.press(by_finger: true)
  expect cues.due([:drum], 100, are_on: false) == []
  if not is_allowed {
    cues.press(by_finger: false)
    cues.lift(by_finger: false)
  }

  expect cues.due([], 100, are_on: true) == (if is_allowed { [:drum] } else { [] })
  cues.lift(by_finger: true)
  expect cues.due([], 100, are_on: true) == (if is_allowed { [] } else { [:drum] })
}
