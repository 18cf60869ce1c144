// Where everyone stands when the race begins.
import math { tau }
import random { Rng }
import shading { Vec2, fract, noise, vec2 }
import ../geometry { middle_of, nearest_spot }
import ../rules/crowd { Pair, Start, start_apart }
import ../rules/rhythm
import ../rules/spot { Spot }
import ../rules/voter { Ability }
import ../town/plan
import ../town/town { Town }

const share_of_spots_taken = 0.6

// The camps are marbled through the streets behind the starting line.
pub fn pairs(place: Town, count: Size, edit rng: Rng) -> List<Pair> {
  proved require 2 * count <= spot.count
  claim result.size == count and start_apart(result)

  (across, down) = rng.float32_pair()
  spots = queue(place, 2 * count, edit rng)
  leanings =
    spots.map(at => noise(middle_of(at) / 40 + vec2(across, down) * 100) + F32(rng.float() * 0.9))

  // Half go to each camp. Keeping each half in the queue's order keeps neighbors close in memory.
  var order = List.filled_by(spots.size, k => k).sorted_by(k => leanings[k])
  prove order.all_distinct(k => k) and every k in order { 0 <= k < 2 * count }
  order[..count].sort()
  order[count..].sort()
  prove order.all_distinct(k => k) and every k in order { 0 <= k < 2 * count }
  starts =
    order.map(k => Start { at: spots[k], delay: first_delay(place, middle_of(spots[k]), edit rng) })
  prove every j, start in starts { start.at == spots[order[j]] }
  prove starts.all_distinct(start => start.at)
  lined_up = List.filled_by(count, k => Pair {
    ability: any_ability(edit rng),
    rhubarb: starts[k],
    custard: starts[count + k],
  })

  prove every k, pair in lined_up {
    pair.rhubarb == starts[k] and pair.custard == starts[count + k]
  }

  lined_up
}

// This many spots, as near behind the starting line as elbow room allows.
fn queue(place: Town, count: Size, edit rng: Rng) -> List<Spot> {
  claim result.size == count and result.all_distinct(at => at)

  line = place.signposts.at(nearest_spot(place.plan.route(plan.starting_line))).laps
  var spots = List<(F32, Spot)>()
  for index in 0..spot.count {
    invariant every entry in spots { entry.1.index() < index }
    invariant spots.all_distinct(entry => entry.1)

    at = Spot.from_index(index)
    if not place.ground.is_street(at) { continue }

    // The gaps go to the back of the queue, so a small town still has room for everyone.
    penalty: F32 = if rng.chance(share_of_spots_taken) { 0 } else { 1 }
    spots.push((fract(line - place.signposts.at(at).laps) + penalty, at))
  }

  if spots.size < count { streets_are_full() }
  spots.sort_by(((behind, _)) => behind)
  spots[..count].map(((_, at)) => at)
}

fn streets_are_full() -> never { panic("the streets have fewer spots than there are voters") }

fn any_ability(edit rng: Rng) -> Ability {
  Ability {
    natural: i16(rhythm.usual_period + rng.between(-50, 50)),
    stride: u8(rng.between(5, 6)),
    clumsiness: u8(rng.between(40, 160)),
  }
}

// While they waited, each large square had a ragged wave going round it. Those grow into spirals.
fn first_delay(place: Town, point: Vec2, edit rng: Rng) -> Size {
  var turns = F32(rng.float() * 0.6)
  for k, square in place.plan.squares {
    offset = point - square.center
    turns += offset.y.atan2(offset.x) / tau * (if k % 2 == 0 { 1 } else { -1 })
      + min(offset.length(), 60) / 45
  }

  (fract(turns) * rhythm.usual_period).to_int_clamped(0, rhythm.usual_period)
}
