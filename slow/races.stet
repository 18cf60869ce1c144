// Lines up and races in many towns, and fails unless every race is over within ten minutes and the
// camps win about equally often. The clockwise towns and the others are also counted apart, since
// mirroring would hide an edge for one side of the street. This races the first 200 towns at full
// size:
//
//     stet build slow/races.stet && tmp/races 200 20000 0
//
// Unless the last number is 0, the drum beats that many milliseconds apart for the first 80
// seconds, beside Rhubarb's candidate in even towns and Custard's in odd ones.
import parallel
import /site/src/election/election { Election, votes_each }
import /site/src/rules/camp { Camp }
import /site/src/rules/crowd
import /site/src/rules/race { Outcome }

const time_limit = 600_000
const drumming_time = 80_000

data Finish { seed: u32, outcome: Outcome?, is_clockwise: Bool, seconds: Int }

fn run(seed: u32, votes: Size, gap: Size) -> Finish {
  var vote = Election(seed, min(votes, votes_each))
  while vote.race.outcome() is none and vote.crowd.now < time_limit {
    if gap > 0 and vote.crowd.now < drumming_time and vote.crowd.now % gap < crowd.tick {
      vote.strike_drum(vote.candidate(Camp.all[seed % 2]))
    }

    vote.step()
  }

  is_clockwise = vote.town.plan.is_clockwise()
  Finish { seed, outcome: vote.race.outcome(), is_clockwise, seconds: vote.crowd.now / 1000 }
}

// Prints the wins, and returns whether they're within three standard deviations of even. That's
// 453 to 547 of 1,000, and 217 to 283 of 500.
fn tally(title: Str, finishes: [Finish]) -> Bool {
  rhubarb = finishes.count(it => it.outcome == some(:won(:rhubarb)))
  custard = finishes.count(it => it.outcome == some(:won(:custard)))
  Console.print("In {finishes.size} {title}, Rhubarb won {rhubarb} and Custard won {custard}")
  (rhubarb - custard).pow(2) <= 9 * finishes.size
}

fn main() -> u8 {
  [some(towns), some(votes), some(gap)] = Env.args().map(word => u32.of(try word.to_int())) else {
    Log.line("usage: races TOWNS VOTES GAP")
    return 2
  }

  finishes = parallel.filled_by(towns, seed => run(u32(seed), votes, gap))
  are_even = [
    tally("towns", finishes),
    tally("clockwise towns", finishes.filter(it => it.is_clockwise)),
    tally("other towns", finishes.filter(it => not it.is_clockwise)),
  ]

  if are_even.has(false) { Console.print("That's more of an edge than luck would give") }

  times = finishes.map(it => it.seconds).sorted()
  if not times.is_empty() {
    Console.print(
      "They took {times[0]} to {times[times.size - 1]} s, and typically {times[times.size / 2]}"
    )
  }

  unfinished = finishes.filter(it => it.outcome is none)
  for it in unfinished { Console.print("Town {it.seed} never finished") }
  if unfinished.is_empty() and not are_even.has(false) { 0 } else { 1 }
}
