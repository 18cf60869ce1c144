// Lines up and races in many towns, with no drum, and fails unless every race is over within ten
// minutes. It also counts each side's wins. This races the first 200 towns at full size:
//
//     stet build slow/races.stet && tmp/races 200 20000
import parallel
import /site/src/election/election { Election, votes_each }
import /site/src/rules/camp { Camp }
import /site/src/rules/race { Outcome }

const time_limit = 600_000

data Finish { seed: u32, outcome: Outcome?, seconds: Int }

fn run(seed: u32, votes: Size) -> Finish {
  var vote = Election(seed, min(votes, votes_each))
  while vote.race.outcome() is none and vote.crowd.now < time_limit { vote.step() }
  Finish { seed, outcome: vote.race.outcome(), seconds: vote.crowd.now / 1000 }
}

fn main() -> u8 {
  [some(towns), some(votes)] = Env.args().map(word => u32.of(try word.to_int())) else {
    Log.line("usage: races TOWNS VOTES")
    return 2
  }

  finishes = parallel.filled_by(towns, seed => run(u32(seed), votes))
  for side in Camp.all {
    Console.print("{side.label} won {finishes.count(it => it.outcome == some(:won(side)))}")
  }

  times = finishes.map(it => it.seconds).sorted()
  if not times.is_empty() {
    Console.print(
      "They took {times[0]} to {times[times.size - 1]} s, and typically {times[times.size / 2]}"
    )
  }

  unfinished = finishes.filter(it => it.outcome is none)
  for it in unfinished { Console.print("Town {it.seed} never finished") }
  if unfinished.is_empty() { 0 } else { 1 }
}
