import ../town/signposts

// They're spread over the towns that the page picks from, and end with the last that has an
// address.
const sample_towns: List<u32> = List.filled_by(42, k => u32(k * 2439)) + [1, 2, u32.max_value()]

fn run_for(edit election: Election, seconds: Int, drumming_for: Camp? = none, gap: Int = 600) {
  for _ in 0..seconds * 1000 / crowd.tick {
    if drumming_for is some(side) and election.crowd.now % gap == 0 {
      election.strike_drum(election.candidate(side))
    }

    election.step()
  }
}

test "twenty thousand of each camp line up in the street, and leave the way ahead clear" {
  set_time_limit(120s)
  election = Election(each(sample_towns))
  voters = election.crowd.voters
  for side in Camp.all { expect voters.count(person => person.camp == side) == 20_000 }

  line = election.town.signposts.at(nearest_spot(election.town.plan.route(plan.starting_line))).laps
  for person in voters {
    expect election.town.ground.is_street(person.at)
    expect not (0 < signposts.lead(election.town.signposts.at(person.at).laps, line) < 0.05)
  }
}

test "the crowd keeps to the street, and falls mostly on bridges and at corners, and for geese" {
  set_time_limit(120s)
  var election = Election(1)
  run_for(edit election, 10)
  (voters, ground) = (election.crowd.voters, election.town.ground)
  expect voters.all(person => ground.is_street(person.at))

  fallen = voters.filter(person => person.posture == :fallen)
  expect 300 < fallen.size < 4000
  expect fallen.count(person => ground.at(person.at).hazard > 0) > fallen.size * 2 / 3

  goose = nearest_spot(geese.whereabouts(election.town.plan, 0, 9))
  expect fallen.count(person => person.at.is_within(4, goose)) > 15
}

test "nobody is left stuck in a nook" {
  set_time_limit(120s)
  var election = Election(1)
  starts = election.crowd.voters.map(person => person.at)
  run_for(edit election, 100)
  laps = Camp.all.map(side => election.town.signposts.at(election.candidate(side)).laps)
  var stuck = List<Spot>()
  for id, person in election.crowd.voters {
    if not person.at.is_within(10, starts[id]) { continue }

    // It's fair to be held up by a crowd, or to be waiting for one's candidate.
    lead = signposts.lead(election.town.signposts.at(person.at).laps, laps[Int(person.camp)])
    is_held_up = Camp.all.sum(side => election.crowd.thump(side, person.at).near) >= 60
    if not (is_held_up or 0 < lead <= 0.05) { stuck.push(person.at) }
  }

  expect stuck == []
}

// The claims take a candidate's spot on trust, so this is what ties it to their own progress.
test "each candidate stands in the middle of the street, as far on as their own paces" {
  var election = Election(1, votes: 1)
  (stomp, hush) = (Thump { near: 600, landed: 500 }, Thump { near: 600, landed: 0 })
  for k in 0..140 {
    election.race.bounce(stomp, if k < 70 { stomp } else { hush })
  }

  expect Camp.all.map(side => election.race.paces(side)) == [28_000, 14_000]
  expect election.candidate(:rhubarb) == nearest_spot(election.town.plan.route(0.75))
  expect election.candidate(:custard) == nearest_spot(election.town.plan.route(0.625))

  seen = election.outlook()
  expect 0.05 < signposts.lead(seen.rhubarb, seen.custard) < 0.2
}

// It's proved that the camps are shown alike, and this adds that what they're shown is true.
test "fairness: each camp is shown where its candidate is, and at last where the finish is" {
  leader = each(Camp.rhubarb, Camp.custard)
  var election = Election(each(1, 2), votes: 1)
  (stomp, shuffle) = (Thump { near: 600, landed: 500 }, Thump { near: 600, landed: 300 })
  posts = copy election.town.signposts
  while election.race.outcome() is none {
    seen = election.outlook()
    expect seen.rhubarb == posts.at(election.candidate(:rhubarb)).laps
    expect seen.custard == posts.at(election.candidate(:custard)).laps
    if leader == :rhubarb {
      election.race.bounce(stomp, shuffle)
    } else {
      election.race.bounce(shuffle, stomp)
    }
  }

  finish = posts.at(election.candidate(leader)).laps
  expect election.outlook().rhubarb == finish and election.outlook().custard == finish
}

// Where a candidate is at every thousandth of the race.
fn path(election: Election, side: Camp) -> List<Vec2> {
  List.filled_by(1001, k => election.whereabouts(side, lag: F32(-k * race.finish / 1000)))
}

test "fairness: both candidates have as far to go, whichever way round the town is" {
  election = Election(each(1, 2), votes: 1)
  lengths = Camp.all.map(side => {
    points = path(election, side)
    List.filled_by(1000, k => (points[k + 1] - points[k]).length()).sum()
  })

  expect lengths[0] == lengths[1] and lengths[0] > 500
}

fn keeps_to_street(election: Election, side: Camp) -> Bool {
  path(election, side).all(point => election.town.ground.is_street(nearest_spot(point)))
}

test "neither candidate runs into the first monument" {
  election = Election(each(1096, 2576), votes: 1)
  for side in Camp.all { expect keeps_to_street(election, side) }
}

// Few towns would put a candidate right off the street, so this fails for a near miss too.
test "in any town, both candidates keep well clear of the curbs and the monuments" (seed: u32) {
  set_time_limit(120s)
  election = Election(seed, votes: 1)
  for point in Camp.all.flat_map(side => path(election, side)) {
    expect election.town.ground.at(nearest_spot(point)).clearance > 7
  }
}

// Towns 2, 4 and 75,000 are mirrored. slow/races.stet tries many more.
test "a race is won even if nobody touches the drum" {
  set_time_limit(10m)
  (seed, votes) = each(
    (3, 3000),
    (4, 3000),
    (25_000, 3000),
    (50_000, 3000),
    (75_000, 5000),
    (2, 20_000),
    (99_999, 20_000),
  )
  var election = Election(u32(seed), votes)
  for _ in 0..600 {
    if election.race.outcome() is none { run_for(edit election, 1) }
  }

  expect election.race.outcome() is some(:won(_))
}

test "a race doesn't jam on the last bridge once the drum has been put down" {
  set_time_limit(4m)
  var election = Election(130, votes: 3000)
  run_for(edit election, 45, drumming_for: :rhubarb, gap: 1000)
  for _ in 0..400 {
    if election.race.outcome() is none { run_for(edit election, 1) }
  }

  expect election.race.outcome() is not none
}

test "drumming beside a candidate speeds them up" {
  set_time_limit(120s)
  side = each(Camp.rhubarb, Camp.custard)
  var helped = Election(1, votes: 3000), alone = Election(1, votes: 3000)
  run_for(edit helped, 20, drumming_for: side)
  run_for(edit alone, 20)
  expect helped.race.paces(side) > alone.race.paces(side) * 5 / 4
}

fn fingerprint(election: Election) -> Int {
  election.crowd.voters.sum(it => it.at.index() * it.until % 1_000_003)
}

// The numbers were recorded from a run. Any change to how voters move changes them, and with them
// the race that each address gives.
test "town 7's voters are on their recorded spots and beats at 90 seconds, with the drum or without" {
  set_time_limit(120s)
  (side, recorded) = each((none, 2_995_680_675), (some(Camp.custard), 2_987_558_158))
  var election = Election(7, votes: 3000)
  run_for(edit election, 90, drumming_for: side)
  expect fingerprint(election) == recorded
}

// Takes a drummed step, and returns those who landed within 4 spots of a goose, as they now are.
fn step_beside(edit election: Election, family: Family) -> List<Voter> {
  now = election.crowd.now
  if now % 600 == 0 { election.strike_drum(election.candidate(:custard)) }
  bird = nearest_spot(geese.whereabouts(election.town.plan, family, F32(now) / 1000))
  var landing = List<Size>()
  for id, it in election.crowd.voters {
    if it.posture == :hopping and it.until <= now + crowd.tick and it.at.is_within(4, bird) {
      landing.push(id)
    }
  }

  election.step()
  landing.map(id => election.crowd.voters[id])
}

// Any other fall lasts a random time.
fn is_bowled_over(person: Voter) -> Bool {
  person.posture == :fallen and person.until - person.since == 2500
}

test "a shooed goose trips nobody of either camp for ten seconds, and then trips them again" {
  set_time_limit(120s)
  var election = Election(7, votes: 3000), victims = List<Voter>()
  while victims.size < 40 { victims += step_beside(edit election, 2) }
  expect victims.all(it => is_bowled_over(it))

  election.shoo(2)
  var spared = List<Voter>()
  for _ in 0..500 {
    expect election.walking_geese() == [0, 1, 3]
    spared += step_beside(edit election, 2)
  }

  expect not spared.any(it => is_bowled_over(it))
  for side in Camp.all {
    expect spared.count(it => it.camp == side and it.posture == :hopping) > 50
  }

  expect election.walking_geese() == [0, 1, 2, 3]
  victims = []
  for _ in 0..50 { victims += step_beside(edit election, 2) }
  expect victims.size > 10 and victims.all(it => is_bowled_over(it))
}
