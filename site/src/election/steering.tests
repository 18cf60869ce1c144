import ../rules/voter { Ability }

test "voters wait for their candidate, dawdle once they're winning, and otherwise press on" {
  (leading, trailing) = (Fronts { own: 0.3, rival: 0.1 }, Fronts { own: 0.1, rival: 0.3 })
  expect keenness(0.33, leading) == 0
  expect keenness(0.25, leading) < 0.3
  expect keenness(0.05, leading) == 1 and keenness(0.05, trailing) == 1

  // The tail of the procession is nearly a lap behind.
  expect keenness(0.4, leading) == 1 and keenness(0.9, leading) == 1
}

// Treating both camps alike wouldn't stop each from following the other's candidate.
test "a voter waits for their own candidate, and not for the other" {
  place = Town(1)
  at = nearest_spot(place.plan.route(0.43))
  here = place.signposts.at(at).laps
  outlook = Outlook { rhubarb: here + 0.03, custard: here - 0.03, birds: [] }
  hops = Camp.all.map(side => {
    person = Voter(side, Ability { natural: 700, stride: 6, clumsiness: 0 }, at, 0)
    :hop(to) = choose(person, Neighbors {}, Floor(), place, outlook) else panic("they tripped")
    to.squared_distance(at)
  })

  expect hops[0] >= 9 and hops[1] <= 2
}
