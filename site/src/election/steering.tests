import ../rules/crowd { Crowd, Pair, Start }
import ../rules/voter { Ability }

test "voters wait for their candidate, dawdle once they're winning, and otherwise press on" {
  (leading, trailing) = (Fronts { own: 0.3, rival: 0.1 }, Fronts { own: 0.1, rival: 0.3 })
  expect keenness(0.33, leading) == 0
  expect keenness(0.25, leading) < 0.3
  expect keenness(0.05, leading) == 1 and keenness(0.05, trailing) == 1

  // The tail of the procession is nearly a lap behind.
  expect keenness(0.4, leading) == 1 and keenness(0.9, leading) == 1
}

// Treating both camps alike wouldn't stop each from following the other's candidate.
test "a voter waits for their own candidate, and not for the other" {
  place = Town(1)
  at = nearest_spot(place.plan.route(0.43))
  here = place.signposts.at(at).laps
  outlook = Outlook { rhubarb: here + 0.03, custard: here - 0.03, birds: [] }
  hops = Camp.all.map(side => {
    person = Voter(side, Ability { natural: 700, stride: 6, clumsiness: 0 }, at, 0)
    :hop(to) = choose(person, Neighbors {}, Floor(), place, outlook) else panic("they tripped")
    to.squared_distance(at)
  })

  expect hops[0] >= 9 and hops[1] <= 2
}

// How many hops it takes someone who's alone, and far from their candidate, to get ten spots away.
// It stops counting at `limit`.
fn hops_to_leave(start: Spot, place: Town, floor: Floor, limit: Size) -> Size {
  behind = place.signposts.at(start).laps - 0.3
  outlook = Outlook { rhubarb: behind, custard: behind, birds: [] }
  var at = start, hops = 0
  while at.is_within(10, start) and hops < limit {
    person = Voter(:rhubarb, Ability { natural: 700, stride: 5, clumsiness: 0 }, at, hops)
    if choose(person, Neighbors {}, floor, place, outlook) is :hop(to) { at = to }
    hops += 1
  }

  hops
}

// A signpost that points into a nook is no way on. Most people need three or four hops, but where
// the flow parts at a curb they may dither for a hundred.
fn traps(place: Town) -> List<Spot> {
  floor = Floor()
  List
    .filled_by(spot.count, k => Spot.from_index(k))
    .filter(
      at => place.ground.is_street(at)
        and (place.signposts.at(at).heading.length() < 0.99
          or (place.ground.at(at).clearance <= 2 and hops_to_leave(at, place, floor, 200) == 200))
    )
}

test "in any town, every street spot has a way on that a voter can follow" (seed: u32) {
  set_time_limit(120s)
  expect traps(Town(seed)) == []
}

test "no signpost leads into a nook in the curb" {
  set_time_limit(120s)
  expect traps(Town(each(11, 217, 262, 2632))) == []
}

// The streets within this many spots of a candidate are nine tenths full, and nobody can leave
// them.
const pen = 16

fn crush_around(place: Town, center: Spot) -> Crowd {
  spots = List
    .filled_by(spot.count, k => Spot.from_index(k))
    .filter(
      at => at.is_within(pen, center) and place.ground.is_street(at) and random(at.index()) < 0.9
    )
  starts = spots.map(at => Start { at, delay: at.index() * 7919 })
  Crowd(List.filled_by(starts.size / 2, k => Pair {
    ability: Ability {
      natural: i16(670 + k * 37 % 101),
      stride: 6,
      clumsiness: u8(40 + k * 53 % 121),
    },
    rhubarb: starts[2 * k],
    custard: starts[2 * k + 1],
  }))
}

// Otherwise the supporters who are waiting ahead would hem a candidate's heap in for good.
test "a crush on any bridge picks itself up, and thumps its candidate on" (seed: u16, pick: u16) {
  set_time_limit(120s)
  place = Town(seed)
  bridges = List
    .filled_by(1000, k => place.plan.route(F32(k) / 1000, aside: F32(k % 3 * 9 - 9)))
    .filter(point => place.plan.river.distance(point) < 0)
  center = nearest_spot(bridges[pick % bridges.size])
  laps = place.signposts.at(center).laps
  outlook = Outlook { rhubarb: laps, custard: laps, birds: [] }

  var crush = crush_around(place, center), paces = 0
  while crush.now < 2000 { crush.advance(none, (_, _, _) => :trip(4000)) }
  while crush.now < 60_000 {
    crush.advance(none, (person, neighbors, floor) => {
      move = choose(person, neighbors, floor, place, outlook)
      if move is :hop(to) and not to.is_within(pen, center) { :hop(person.at) } else { move }
    })

    if crush.now > 30_000 { paces += crush.thump(:rhubarb, center).push() }
  }

  expect paces >= 200  // That is one sack's length.
}
