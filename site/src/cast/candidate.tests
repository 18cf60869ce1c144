test "a candidate flies to where the race has them, and never moves otherwise" {
  vote = Election(1, votes: 1)
  var hopeful = Candidate(:custard)
  for _ in 0..50 { hopeful.advance(0, 0.02) }
  expect hopeful.figure(vote).foot == vote.lane(:custard, 0)

  for _ in 0..10 { hopeful.advance(300, 0.02) }
  expect hopeful.figure(vote).lift > 5

  for _ in 0..20 { hopeful.advance(300, 0.02) }
  expect (hopeful.figure(vote).foot, hopeful.figure(vote).lift) == (vote.lane(:custard, 300), 0)
}
