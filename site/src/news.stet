// The names, and what the town crier has to say.
import random { Rng }
import ./election/election { Election }
import ./election/geese
import ./rules/camp { Camp }
import ./rules/race { Outcome }
import ./rules/verdict { Verdict }

const prefixes = ["Much", "Little", "Nether", "Upper", "Great", "Chipping", "Long"]
const towns = ["Dithering", "Quibbling", "Wavering", "Deadlock", "Shrugging", "Muddling", "Umming"]

const rhubarbs = [
  "Dame Prudence Stalk",
  "Dr. Tabitha Crumble",
  "Aunt Agatha Tart",
  "Judge Myrtle Fool",
]

const custards = [
  "Sir Humphrey Trifle",
  "Col. Barnaby Lump",
  "Rev. Percy Flan",
  "Uncle Monty Dollop",
]

pub data Names { town: Text, rhubarb: Text, custard: Text }

pub fn Names.new(seed: u32) -> Names {
  var rng = random.stream(seed, 2)
  Names {
    town: "{one_of(prefixes, edit rng)} {one_of(towns, edit rng)}",
    rhubarb: one_of(rhubarbs, edit rng),
    custard: one_of(custards, edit rng),
  }
}

fn one_of(words: [Str], edit rng: Rng) -> Text { words[rng.below(words.size)] }

pub fn Names.candidate(self, side: Camp) -> Str {
  if side == :rhubarb { @rhubarb } else { @custard }
}

// During the race, the crier speaks this often, in milliseconds.
const bulletin_time = 8000

// `words` are the last that the crier said, which stay on the page until the next.
pub type Crier { pub readonly names: Names, pub readonly words: Text = "" }

pub fn Crier.new(seed: u32) -> Crier { Crier { names: Names(seed) } }

// Call this at every tick.
pub fn Crier.follow_race(edit self, vote: Election) {
  now = vote.crowd.now
  if now % bulletin_time == 0 { @words = bulletin(now / bulletin_time, vote, @names) }
}

pub fn Crier.proclaim(edit self, line: Int, outcome: Outcome, judged: Verdict?) {
  @words = proclamation(line, outcome, @names, judged)
}

// The crier's bulletins are numbered from 0, and take the candidates in turn.
fn bulletin(number: Size, vote: Election, names: Names) -> Text {
  if number == 0 {
    return "{(vote.crowd.voters.size / 2).with_commas()} votes each, and you slept through it. Here, take the drum!"
  }

  if number == 1 {
    return "Neither candidate can hop. When their side lands together, the thump does it for them."
  }

  side = Camp.all[number % 2]
  if sighting(vote, side) is some(deed) { return "{names.candidate(side)} {deed}" }
  if number % 3 == 0 { gossip(vote) } else { standings(vote, names) }
}

fn sighting(vote: Election, side: Camp) -> Text? {
  (at, streets) = (vote.whereabouts(side), vote.town.plan)
  if vote.race.paces(side) > race.finish * 9 / 10 { return "can see the town hall, on the way up." }
  if vote.thump(side).near < 25 { return "has run out of supporters, and is waiting for more." }
  if streets.river.distance(at) < 12 { return "is crossing that bridge, having come to it." }
  for family in vote.walking_geese() {
    goose = geese.whereabouts(streets, family, F32(vote.crowd.now) / 1000)
    if (goose - at).length() < 16 { return "is taking questions from a goose." }
  }

  monument = try vote.town.monuments.first_where(it => (it.at - at).length() < 36)
  "bounces past {monument.kind.title}, and promises a bigger one."
}

fn gossip(vote: Election) -> Text {
  followers = vote.crowd.voters.count(person => person.rhythm.zeal > 50)
  if followers > 500 {
    return "{followers.with_commas()} people have caught your beat. So much for staying out of it."
  }

  fallen = vote.crowd.voters.count(person => person.posture == :fallen)
  "The latest poll finds {fallen.with_commas()} on the floor, giggling."
}

// A sack's length, in paces.
const sack = 200

fn standings(vote: Election, names: Names) -> Text {
  lead = (vote.race.paces(:rhubarb) - vote.race.paces(:custard)) / sack
  if lead.abs() < 3 {
    return "It's sack and sack! {names.town} may never make up its mind."
  }

  leader: Camp = if lead > 0 { :rhubarb } else { :custard }
  "{names.candidate(leader)} leads by {lead.abs()} sacks, and is taking the credit."
}

// What the crier says at each line of the swearing-in.
fn proclamation(line: Int, outcome: Outcome, names: Names, judged: Verdict?) -> Text {
  match (line, outcome) {
    (0, :won(side)) => "{names.candidate(side)} wins for {side.label}, without a single hop!"
    (0, :dead_heat) => "A dead heat! Under the town's charter, the goose is mayor."
    (1, _) => "“Do you solemnly swear,” asks the goose, “to honk, the whole honk, and nothing but the honk?”"
    (2, _) => "“Honk,” says the new Mayor of {names.town}. Bring down the Hat of Office!"
    (3, _) => "It's a big job. They'll grow into it."
    (4, _) => "Good heavens. The mayor can hop."
    (5, _) =>
      judged.map(it => announce(it)) else "Did you swing it? The historians are still counting."
    else => "Word comes from the next town. You'll never guess how their vote went."
  }
}

fn announce(judged: Verdict) -> Text {
  (real, other) = (judged.with_you, judged.without_you)
  (time, other_time) = (stopwatch(real.time), stopwatch(other.time))
  happened = match real.outcome {
    :won(side) => "{side.label} won in {time}"
    :dead_heat => "It was a dead heat in {time}"
  }

  otherwise = match other.outcome {
    :won(side) => "{side.label} would have won"
    :dead_heat => "it would have been a dead heat"
  }

  match judged.credit {
    :slept => "You slept through it. {happened}, with you or without you."
    :swung => "You swung it! {happened}. Without you, {otherwise} in {other_time}."
    :made_no_difference => "{happened}. Without you, {otherwise} anyway, in {other_time}."
  }
}

pub fn stopwatch(milliseconds: Int) -> Text { "{milliseconds / 1000}.{milliseconds / 100 % 10} s" }
