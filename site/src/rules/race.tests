const rabble = Thump { near: 600, landed: 100 }
const stomp = Thump { near: 600, landed: 500 }

expect rabble.push() == 0
expect Thump { near: 4, landed: 4 }.push() == 0
expect Thump { near: 400, landed: 160 }.push() == 55

// One tight thump is worth more than two halves.
expect Thump { near: 400, landed: 400 }.push() > 2 * Thump { near: 400, landed: 200 }.push()

test "a thump moves its own candidate, and not the other" {
  var race = Race()
  race.bounce(rabble, stomp)
  expect (race.paces(:rhubarb), race.paces(:custard)) == (0, 200)
  expect race.outcome() is none
}

test "the first candidate home stays the winner" {
  var race = Race()
  while race.outcome() is none { race.bounce(stomp, rabble) }
  for _ in 0..finish { race.bounce(rabble, stomp) }
  expect race.outcome() == some(:won(:rhubarb))
}

test "equal thumps end in a dead heat" {
  var race = Race()
  while race.outcome() is none { race.bounce(stomp, stomp) }
  expect race.outcome() == some(:dead_heat)
}
