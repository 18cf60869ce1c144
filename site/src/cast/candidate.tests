fn standing(side: Camp, paces: Int) -> Candidate {
  Candidate { side, from: F32(paces), to: F32(paces) }
}

test "a candidate flies to where the race has them, and never moves otherwise" {
  vote = Election(1, votes: 1)
  rival = standing(:rhubarb, 20_000)
  var hopeful = Candidate(:custard)
  for _ in 0..50 { hopeful.advance(0, 0.02) }
  expect hopeful.figure(rival, vote, 1).foot == vote.course(0)

  for _ in 0..10 { hopeful.advance(300, 0.02) }
  expect hopeful.figure(rival, vote, 1).lift > 5

  for _ in 0..20 { hopeful.advance(300, 0.02) }
  landed = hopeful.figure(rival, vote, 1)
  expect (landed.foot, landed.lift) == (vote.course(300), 0)
}

// Where Rhubarb's candidate and Custard's are drawn, when Rhubarb's leads by this many paces.
fn feet(vote: Election, paces: Int, lead: Int, boost: F32) -> (Vec2, Vec2) {
  (rhubarb, custard) = (standing(:rhubarb, paces + lead), standing(:custard, paces))
  (rhubarb.figure(custard, vote, boost).foot, custard.figure(rhubarb, vote, boost).foot)
}

test "candidates who are nearly level are drawn apart and on the street, from any distance" {
  set_time_limit(120s)
  vote = Election(each(1, 2, 1096, 2576), votes: 1)
  for boost in [F32(1), 1.65, 2.6] {
    for lead in [-3000, -1000, -300, 0, 300, 1000, 3000] {
      for paces in max(-lead, 0)..=56_000 - max(lead, 0) by 56 {
        (rhubarb, custard) = feet(vote, paces, lead, boost)
        expect (rhubarb - custard).length() > 12
        expect [rhubarb, custard].all(foot => vote.town.ground.is_street(nearest_spot(foot)))
      }
    }

    // They stand farther apart as they're drawn larger.
    (rhubarb, custard) = feet(vote, 28_000, 0, boost)
    expect (rhubarb - custard).length() > 13.9 * boost
  }
}

// Whoever is lower on the map is drawn in front.
test "fairness: when the candidates are level, each is in front for part of the way" {
  vote = Election(each(1, 2), votes: 1)
  level = List.filled_by(100, k => feet(vote, k * 560, 0, 1))
  expect 25 < level.count(((rhubarb, custard)) => rhubarb.y > custard.y) < 75
}
