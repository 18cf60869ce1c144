// Looks for flaws in the course of many towns, and fails if a candidate leaves the street, or a
// street spot has no way on. This tries the first 3,000:
//
//     stet build slow/courses.stet && tmp/courses 3000
import parallel
import /site/src/election/election { Election }
import /site/src/geometry { nearest_spot }
import /site/src/rules/camp { Camp }
import /site/src/rules/race
import /site/src/rules/spot { Spot }

fn flaw_in(seed: u32) -> Text? {
  vote = Election(seed, votes: 1)
  (ground, posts) = (vote.town.ground, vote.town.signposts)
  for side in Camp.all {
    for k in 0..=1000 {
      at = nearest_spot(vote.whereabouts(side, lag: F32(-k * race.finish / 1000)))
      if not ground.is_street(at) { return "In town {seed}, {side.label} leaves the street" }
    }
  }

  for index in 0..spot.count {
    at = Spot.from_index(index)
    if ground.is_street(at) and posts.at(at).heading.length() < 0.99 {
      return "In town {seed}, ({at.x}, {at.y}) has no way on"
    }
  }

  none
}

fn main() -> u8 {
  [some(towns)] = Env.args().map(word => u32.of(try word.to_int())) else {
    Log.line("usage: courses TOWNS")
    return 2
  }

  flaws = parallel.filled_by(towns, seed => flaw_in(u32(seed))).filter_map(flaw => flaw)
  for flaw in flaws { Console.print(flaw) }
  Console.print("{flaws.size} of {towns} towns have a flaw")
  if flaws.is_empty() { 0 } else { 1 }
}
