const names = Names { town: "Umming", rhubarb: "Ann", custard: "Bo" }

test "a seed always gives the same names" { expect Names(1) == Names(1) and Names(1) != Names(2) }

test "the crier names whoever is really ahead, and counts who has caught the beat" {
  set_time_limit(120s)
  var vote = Election(1, votes: 3000)
  expect standings(vote, names).starts_with("It's sack and sack!")
  expect gossip(vote) == "The latest poll finds 0 on the floor, giggling."

  while (vote.race.paces(:rhubarb) - vote.race.paces(:custard)).abs() < 3 * sack {
    if vote.crowd.now % 600 == 0 { vote.strike_drum(vote.candidate(:rhubarb)) }
    vote.step()
  }

  leader = if vote.race.paces(:rhubarb) > vote.race.paces(:custard) { "Ann" } else { "Bo" }
  expect standings(vote, names) == "{leader} leads by 3 sacks, and is taking the credit."
  expect gossip(vote).contains("people have caught your beat")
}

test "the crier notices a candidate who has nobody behind them" {
  expect bulletin(3, Election(1, votes: 5), names).starts_with("Bo has run out of supporters")
}

fn said(real: Outcome, other: Outcome?) -> Text {
  without_you = other.map(outcome => verdict.Ending { outcome, time: 162_980 })
  proclamation(5, real, names, Verdict(verdict.Ending { outcome: real, time: 94_060 }, without_you))
}

test "a verdict can have a dead heat on either side" {
  expect said(:dead_heat, none)
    == "You slept through it. It was a dead heat in 94.0 s, with you or without you."
  expect said(:dead_heat, some(:won(:custard)))
    == "You swung it! It was a dead heat in 94.0 s. Without you, Custard would have won in 162.9 s."
  expect said(:won(:custard), some(:dead_heat))
    == "You swung it! Custard won in 94.0 s. Without you, it would have been a dead heat in 162.9 s."
  expect said(:dead_heat, some(:dead_heat))
    == "It was a dead heat in 94.0 s. Without you, it would have been a dead heat anyway, in 162.9 s."
}

test "nobody takes questions from a goose that's in the air" {
  set_time_limit(120s)
  var vote = Election(7, votes: 3000)
  while sighting(vote, :rhubarb) != "is taking questions from a goose." {
    expect vote.ending() is none
    vote.step()
  }

  vote.shoo(2)
  expect sighting(vote, :rhubarb) != "is taking questions from a goose."
}
