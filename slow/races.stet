// Lines up and races in many towns, and fails unless every race is over within ten minutes. It also
// counts the wins of each side, and of the inside lane. This races the first 200 towns at full
// size:
//
//     stet build slow/races.stet && tmp/races 200 20000 0
//
// Unless the last number is 0, the drum beats that many milliseconds apart for the first 80
// seconds, beside Rhubarb's candidate in even towns and Custard's in odd ones.
import parallel
import /site/src/election/election { Election, votes_each }
import /site/src/rules/camp { Camp }
import /site/src/rules/crowd
import /site/src/rules/race { Outcome }

const time_limit = 600_000
const drumming_time = 80_000

data Finish { seed: u32, outcome: Outcome?, inside: Camp, seconds: Int }

fn run(seed: u32, votes: Size, gap: Size) -> Finish {
  var vote = Election(seed, min(votes, votes_each))
  while vote.race.outcome() is none and vote.crowd.now < time_limit {
    if gap > 0 and vote.crowd.now < drumming_time and vote.crowd.now % gap < crowd.tick {
      vote.strike_drum(vote.candidate(Camp.all[seed % 2]))
    }

    vote.step()
  }

  inside: Camp = if vote.town.plan.is_clockwise() { :custard } else { :rhubarb }
  Finish { seed, outcome: vote.race.outcome(), inside, seconds: vote.crowd.now / 1000 }
}

fn main() -> u8 {
  [some(towns), some(votes), some(gap)] = Env.args().map(word => u32.of(try word.to_int())) else {
    Log.line("usage: races TOWNS VOTES GAP")
    return 2
  }

  finishes = parallel.filled_by(towns, seed => run(u32(seed), votes, gap))
  for side in Camp.all {
    Console.print("{side.label} won {finishes.count(it => it.outcome == some(:won(side)))}")
  }

  Console.print("The inside lane won {finishes.count(it => it.outcome == some(:won(it.inside)))}")

  times = finishes.map(it => it.seconds).sorted()
  if not times.is_empty() {
    Console.print(
      "They took {times[0]} to {times[times.size - 1]} s, and typically {times[times.size / 2]}"
    )
  }

  unfinished = finishes.filter(it => it.outcome is none)
  for it in unfinished { Console.print("Town {it.seed} never finished") }
  if unfinished.is_empty() { 0 } else { 1 }
}
