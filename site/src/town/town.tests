import shading { vec2 }
import ../geometry { middle_of, nearest_spot }
import ../rules/spot { Spot }

test "the signposts agree with the racing line, and no monument stands on it" {
  town = Town(each(1, 2, 3, 4))
  expect town.monuments.size == 5
  for monument in town.monuments { expect not town.ground.is_street(nearest_spot(monument.at)) }
  for k in 0..200 {
    for aside in [F32(-9), 0, 9] {
      (here, next) =
        (town.plan.route(F32(k) / 200, aside), town.plan.route(F32(k + 1) / 200, aside))
      expect town.ground.is_street(nearest_spot(here))
      expect town.signposts.at(nearest_spot(here)).heading.dot(next - here) > 0
    }
  }
}

test "every spot in the street has a way on, and only a bridge is over the river" {
  town = Town(each(1, 2, 182, 848, 1585, 2632))
  var over_water = 0
  for index in 0..spot.count {
    here = Spot.from_index(index)
    if not town.ground.is_street(here) { continue }
    expect town.signposts.at(here).heading.length() > 0.99
    if town.plan.river.distance(middle_of(here)) < 0 { over_water += 1 }
  }

  // The four bridges are 20 long, and about 105 wide between them.
  expect 1800 < over_water < 2400
  expect not town.ground.is_street(nearest_spot(vec2(town.plan.river.x_at(185), 185)))
}

test "a seed always gives the same town, and another seed gives another" {
  expect Town(5).monuments == Town(5).monuments
  expect Town(5).monuments != Town(6).monuments
}

test "there are hundreds of houses, and none stands in the street or the river" {
  town = Town(each(1, 2))
  expect town.buildings.count(building => building.kind == :house) > 300
  for building in town.buildings {
    expect town.plan.distance_to_streets(building.foot) > 0
    expect town.plan.distance_to_squares(building.foot) > 0
    expect town.plan.river.distance(building.foot) > 0
  }
}
