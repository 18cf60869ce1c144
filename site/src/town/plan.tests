test "the racing line is an unbroken loop that stays on the street" (seed: u16) {
  var rng = random.new(seed)
  plan = Plan.new(edit rng)
  for k in 0..500 {
    (here, next) = (plan.route(F32(k) / 500, 9), plan.route(F32(k + 1) / 500, 9))
    expect (next - here).length() < 4
    expect min(plan.distance_to_streets(here), plan.distance_to_squares(here)) < -3
  }
}

test "the race crosses the river twice, where the street is narrow" (seed: u16) {
  var rng = random.new(seed), crossings = 0
  plan = Plan.new(edit rng)
  for k in 0..500 {
    (here, next) = (plan.route(F32(k) / 500), plan.route(F32(k + 1) / 500))
    if plan.river.distance(here) >= 0 and plan.river.distance(next) < 0 {
      crossings += 1
      expect plan.distance_to_streets(next) > -18 and plan.distance_to_squares(next) > 0
    }
  }

  expect crossings == 2
}
