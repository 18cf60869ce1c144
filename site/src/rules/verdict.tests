fn credit_for(real: Outcome, other: Outcome?) -> Credit {
  Verdict(Ending { outcome: real, time: 90_000 }, other.map(outcome => Ending {
    outcome,
    time: 160_000,
  })).credit
}

test credit_for {
  :won(:rhubarb), none                 => :slept
  :dead_heat, none                     => :slept
  :won(:rhubarb), some(:won(:rhubarb)) => :made_no_difference
  :dead_heat, some(:dead_heat)         => :made_no_difference
  :won(:rhubarb), some(:won(:custard)) => :swung
  :won(:custard), some(:dead_heat)     => :swung
  :dead_heat, some(:won(:custard))     => :swung
}
