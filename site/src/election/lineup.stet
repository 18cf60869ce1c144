// Where everyone stands when the race begins.
import random { Rng }
import shading { fract, noise, vec2 }
import ../geometry { middle_of, nearest_spot }
import ../rules/crowd { Pair, Start, start_apart }
import ../rules/rhythm
import ../rules/spot { Spot }
import ../rules/voter { Ability }
import ../town/plan
import ../town/town { Town }

const share_of_spots_taken = 0.6

// The camps are marbled through the streets behind the starting line.
pub fn pairs(place: Town, count: Size, edit rng: Rng) -> List<Pair> {
  proved require 2 * count <= spot.count
  claim result.size == count and start_apart(result)

  (across, down) = rng.float32_pair()
  spots = queue(place, 2 * count, edit rng)
  leanings =
    spots.map(at => noise(middle_of(at) / 40 + vec2(across, down) * 100) + F32(rng.float() * 0.9))

  // Half go to each camp. Keeping each half in the queue's order keeps neighbors close in memory.
  var order = List.filled_by(spots.size, k => k).sorted_by(k => leanings[k])
  prove order.all_distinct(k => k) and every k in order { 0 <= k < 2 * count }
  order[..count].sort()
  order[count..].sort()
  prove order.all_distinct(k => k) and every k in order { 0 <= k < 2 * count }
  places = order.map(k => spots[k])
  prove every j, at in places { at == spots[order[j]] }
  prove places.all_distinct(at => at)
  lined_up = List.filled_by(count, k => {
    ability = any_ability(edit rng)
    Pair {
      ability,
      rhubarb: Start { at: places[k], delay: first_delay(ability, edit rng) },
      custard: Start { at: places[count + k], delay: first_delay(ability, edit rng) },
    }
  })

  prove every k, pair in lined_up {
    pair.rhubarb.at == places[k] and pair.custard.at == places[count + k]
  }

  lined_up
}

// This many spots, as near behind the starting line as elbow room allows.
fn queue(place: Town, count: Size, edit rng: Rng) -> List<Spot> {
  claim result.size == count and result.all_distinct(at => at)

  line = place.signposts.at(nearest_spot(place.plan.route(plan.starting_line))).laps
  var spots = List<(F32, Spot)>()
  for index in 0..spot.count {
    invariant every entry in spots { entry.1.index() < index }
    invariant spots.all_distinct(entry => entry.1)

    at = Spot.from_index(index)
    if not place.ground.is_street(at) { continue }

    // The gaps go to the back of the queue, so a small town still has room for everyone.
    penalty: F32 = if rng.chance(share_of_spots_taken) { 0 } else { 1 }
    spots.push((fract(line - place.signposts.at(at).laps) + penalty, at))
  }

  if spots.size < count { streets_are_full() }
  spots.sort_by(((behind, _)) => behind)
  spots[..count].map(((_, at)) => at)
}

fn streets_are_full() -> never { panic("the streets have fewer spots than there are voters") }

fn any_ability(edit rng: Rng) -> Ability {
  Ability {
    natural: i16(rhythm.usual_period + rng.between(-50, 50)),
    stride: u8(rng.between(5, 6)),
    clumsiness: u8(rng.between(40, 160)),
  }
}

// First landings are spread evenly over just the time that a hop takes in a rabble. Otherwise the
// second ones would overlap them or leave a lull, and the whole town would catch that as a beat.
fn first_delay(ability: Ability, edit rng: Rng) -> Size {
  rng.below(ability.natural - rhythm.rabble_hurry)
}
