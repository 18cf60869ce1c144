// Plays a soft beat every second on one candidate for a whole race, Rhubarb's in even towns and
// Custard's in odd ones. It fails unless every race is over within twenty minutes, and the other
// candidate wins five in six. This races the first 60 towns, with 3,000 votes each:
//
//     stet build slow/lullabies.stet && tmp/lullabies 60 3000
import parallel
import /site/src/election/election { Election, votes_each }
import /site/src/rules/camp { Camp }
import /site/src/rules/race { Outcome }

const time_limit = 1_200_000

data Trial { lulled: Camp, outcome: Outcome?, seconds: Int }

fn run(seed: u32, votes: Size) -> Trial {
  lulled = Camp.all[seed % 2]
  var vote = Election(seed, min(votes, votes_each))
  while vote.race.outcome() is none and vote.crowd.now < time_limit {
    if vote.crowd.now % 1000 == 0 { vote.strike_drum(vote.candidate(lulled), :soft) }
    vote.step()
  }

  Trial { lulled, outcome: vote.race.outcome(), seconds: vote.crowd.now / 1000 }
}

fn main() -> u8 {
  [some(towns), some(votes)] = Env.args().map(word => u32.of(try word.to_int())) else {
    Log.line("usage: lullabies TOWNS VOTES")
    return 2
  }

  trials = parallel.filled_by(towns, seed => run(u32(seed), votes))
  lost = trials.count(it => it.outcome == some(:won(it.lulled.rival())))
  unfinished = trials.count(it => it.outcome is none)
  Console.print("In {towns} towns, the other candidate won {lost}, and {unfinished} never finished")
  if trials.map(it => it.seconds).max() is some(longest) {
    Console.print("The longest race took {longest} s")
  }

  if unfinished == 0 and lost * 6 >= trials.size * 5 { 0 } else { 1 }
}
