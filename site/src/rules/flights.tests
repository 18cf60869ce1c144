fn up_at(flock: Flights, now: Int) -> List<Bool> { all.map(family => flock.is_up(family, now)) }

test "each goose has its own ten seconds" {
  var flock = Flights()
  expect flock.is_empty() and up_at(flock, 0) == [false, false, false, false]
  flock.shoo(2, 0)
  flock.shoo(0, 4000)
  expect not flock.is_empty() and up_at(flock, 9999) == [true, false, true, false]
  for now in [10_000, 13_999] { expect up_at(flock, now) == [true, false, false, false] }
  expect up_at(flock, 14_000) == [false, false, false, false]
}

test "a goose can't be shooed in the air, but can as soon as it's down" {
  var flock = Flights()
  for now in [500, 5500, 10_499] { flock.shoo(1, now) }
  expect not flock.is_up(1, 10_500)
  flock.shoo(1, 10_500)
  expect flock.is_up(1, 20_499) and not flock.is_up(1, 20_500)
}
