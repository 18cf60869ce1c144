// Which way the race goes from anywhere in the streets. It's worked out as water would flow round
// the ring, so the crowd fills the squares and lanes, and there's no dead end to be stuck in.
import math { tau }
import shading { Vec2, round, vec2 }
import ../geometry { middle_of }
import ../rules/spot { Spot }
import ./ground { Ground }
import ./plan

const spacing = 4
const columns = spot.columns / spacing
const count = columns * (spot.rows / spacing)

// `laps` goes up by one in a trip round the town, so only its fraction means anything. `haste`
// is 1 in the narrows, and less where there's room to spread out.
pub data Signpost { laps: F32, heading: Vec2, haste: F32 }

pub type Signposts { posts: List<Signpost> } where posts.size == count

// A step from one post to the next along a street.
data Link { to: Size, way: Vec2 }

pub fn Signposts.new(underfoot: Ground) -> Signposts {
  links = List.filled_by(count, k => links_from(place_of(k), underfoot))
  var laps = List.filled_by(count, k => bearing(place_of(k)))
  for _ in 0..200 { even_out(edit laps, links) }

  posts = List.filled_by(count, k => {
    var slope = Vec2.zero()
    for link in links[k] { slope += link.way * lead(laps[link.to], laps[k]) }
    Signpost {
      laps: laps[k],
      heading: slope.normalize_or_zero(),
      haste: (slope.length() * 85).clamp(0.3, 1),
    }
  })

  Signposts { posts: List.filled_by(count, k => posts[stand_in(place_of(k), underfoot, links)]) }
}

pub fn Signposts.at(self, place: Spot) -> Signpost { @posts[post_for(place)] }

// Turns every post round, for a race that's run the other way.
pub fn Signposts.reverse(edit self) {
  for edit post in @posts {
    post = Signpost { ..post, laps: -post.laps, heading: post.heading * -1 }
  }
}

// How far `laps` is ahead of `other`, by the shorter way round.
pub fn lead(laps: F32, other: F32) -> F32 { laps - other - round(laps - other) }

fn post_for(place: Spot) -> Size { place.y / spacing * columns + place.x / spacing }

fn place_of(post: Size) -> Spot {
  Spot { x: post % columns * spacing + spacing / 2, y: post / columns * spacing + spacing / 2 }
}

// The first guess at a post's laps is its clockwise bearing from the middle of town.
fn bearing(place: Spot) -> F32 {
  offset = middle_of(place) - plan.size / 2
  offset.y.atan2(offset.x) / tau
}

// A post that's off the street or in a nook still serves the spots along the curb. Next to nothing
// flows past it, so it copies the nearest post that's open on three sides.
fn stand_in(place: Spot, underfoot: Ground, links: [List<Link>]) -> Size {
  around = List
    .filled_by(9, k => k)
    .filter_map(k => Spot.on_map(place.x + (k % 3 - 1) * spacing, place.y + (k / 3 - 1) * spacing))
  best = around.max_by(next => {
    open_sides = min(links[post_for(next)].size, 3)
    (open_sides, -next.squared_distance(place), underfoot.at(next).clearance)
  })

  post_for(best else place)
}

fn links_from(place: Spot, underfoot: Ground) -> List<Link> {
  if not underfoot.is_street(place) { return [] }
  [(1, 0), (-1, 0), (0, 1), (0, -1)].filter_map(((across, down)) => {
    next = try Spot.on_map(place.x + across * spacing, place.y + down * spacing)
    between = Spot { x: (place.x + next.x) / 2, y: (place.y + next.y) / 2 }
    if not underfoot.is_street(next) or not underfoot.is_street(between) { return none }
    Link { to: post_for(next), way: vec2(F32(across), F32(down)) }
  })
}

// Moves each post toward the average of its neighbors. Overshooting settles much sooner.
fn even_out(edit laps: [F32], links: [List<Link>]) {
  for k, nearby in links {
    if nearby.is_empty() { continue }
    laps[k] += nearby.sum(link => lead(laps[link.to], laps[k])) * 1.8 / F32(nearby.size)
  }
}
