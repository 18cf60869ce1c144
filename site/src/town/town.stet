// All that stays put during a race. The same seed always gives the same town.
import random
import ./buildings { Building }
import ./ground { Ground }
import ./monuments { Monument }
import ./plan { Plan }
import ./signposts { Signposts }

pub type Town {
  pub readonly seed: u32,
  pub readonly plan: Plan,
  pub readonly monuments: List<Monument>,
  pub readonly buildings: List<Building>,
  pub readonly ground: Ground,
  pub readonly signposts: Signposts,
}

pub fn Town.new(seed: u32) -> Town {
  var rng = random.new(seed)
  streets = Plan.new(edit rng)
  obstacles = monuments.erect(streets, edit rng)
  underfoot = Ground(streets, obstacles)
  var posts = Signposts(underfoot)
  if not streets.is_clockwise() { posts.reverse() }
  Town {
    seed,
    plan: streets,
    monuments: obstacles,
    buildings: buildings.build(streets, edit rng),
    ground: underfoot,
    signposts: posts,
  }
}
