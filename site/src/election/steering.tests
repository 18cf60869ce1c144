test "voters wait for their candidate, dawdle once they're winning, and otherwise press on" {
  (leading, trailing) = (Fronts { own: 0.3, rival: 0.1 }, Fronts { own: 0.1, rival: 0.3 })
  expect keenness(0.33, leading) == 0
  expect keenness(0.25, leading) < 0.3
  expect keenness(0.05, leading) == 1 and keenness(0.05, trailing) == 1

  // The tail of the procession is nearly a lap behind.
  expect keenness(0.4, leading) == 1 and keenness(0.9, leading) == 1
}
