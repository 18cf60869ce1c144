fn credit_for(real: Outcome, other: Outcome?) -> Credit {
  Verdict(Ending { outcome: real, time: 90_000 }, other.map(outcome => Ending {
    outcome,
    time: 160_000,
  })).credit
}

test credit_for {
  :won(:rhubarb), none                 => :slept
  :dead_heat, none                     => :slept
  :won(:rhubarb), some(:won(:rhubarb)) => :made_no_difference
  :dead_heat, some(:dead_heat)         => :made_no_difference
  :won(:rhubarb), some(:won(:custard)) => :swung
  :won(:custard), some(:dead_heat)     => :swung
  :dead_heat, some(:won(:custard))     => :swung
}

test "each town counts once, by its latest verdict" {
  var record = Record()
  expect record.score() is none
  for (town, credit, swung, towns) in [
    (u32(6), Credit.swung, 1, 1),
    (6, :swung, 1, 1),
    (7, :made_no_difference, 1, 2),
    (7, :swung, 2, 2),
    (7, :slept, 1, 2),
  ] {
    record.enter(town, credit)
    expect record.score() == Score { swung, towns }
  }
}
