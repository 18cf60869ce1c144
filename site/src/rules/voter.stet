// One supporter in a sack.
import ./camp { Camp }
import ./drum { Beat }
import ./rhythm { Murmur, Period, Rhythm }
import ./spot { Spot }

pub const longest_fall = 4000

pub type FallTime = Int where 1000 <= it <= longest_fall

// `stride` is the longest hop in spots, and `clumsiness` is a percentage of the usual.
pub data Ability { natural: Period, stride: u8, clumsiness: u8 }

// `rising` is the first hop after a fall, which didn't begin with a landing.
pub type Posture = hopping | fallen | rising

// What a voter would like to do on landing.
pub type Move = hop(Spot) | trip(FallTime)

// A voter is hopping or lying from the time `since` to the time `until`. `at` is the spot that they
// hold, which in a hop is the one that they'll land on.
pub type Voter {
  pub readonly camp: Camp,
  pub readonly ability: Ability,
  pub readonly rhythm: Rhythm,
  pub readonly posture: Posture,
  pub readonly from: Spot,
  pub readonly at: Spot,
  pub readonly since: Int,
  pub readonly until: Int,
}
  claim @since < @until <= @since + longest_fall

// A voter who is in the air at time 0, and will first land after `delay`.
pub fn Voter.new(camp: Camp, ability: Ability, at: Spot, delay: Size) -> Voter {
  claim result.camp == camp and result.ability == ability and result.at == at
  claim result.since <= 0 < result.until and result.is_fresh()

  until = 1 + delay % ability.natural
  since = until - ability.natural
  own = Rhythm { period: ability.natural }
  Voter { camp, ability, rhythm: own, posture: :rising, from: at, at, since, until }
}

// In their own tempo, with none of the drum's, and one ordinary hop from their first landing.
pub spec fn Voter.is_fresh(self) -> Bool {
  @rhythm == Rhythm { period: @ability.natural, zeal: 0 }
    and @posture == :rising
    and @until - @since == @ability.natural
}

pub fn Voter.has_landed_after(self, time: Int) -> Bool { @posture == :hopping and @since > time }

// Ends a hop or a fall, and begins the next. Nothing else changes a voter, so a rhythm can only
// come from their neighbors' murmur or from the drum.
pub fn Voter.carry_on(edit self, move: Move, murmur: Murmur, beat: Beat?) {
  claim @camp == old @camp and @ability == old @ability and @since == old @until
  claim @at == old @at or move == :hop(@at)
  claim (@posture == :rising) == (old @posture == :fallen)
  claim (@posture == :fallen) == (old @posture == :hopping and move is :trip(_))

  claim is_next_rhythm(old self, self, murmur, beat)

  // With nothing to hear, a voter only drifts back toward their own tempo.
  claim if murmur == Murmur.silence() and not (old self).hears_drum(beat) {
    keeps_own_time(old self, self)
  }

  @from = @at
  var duration: Int = @rhythm.period
  if @posture == :fallen {
    @posture = :rising
  } else if @posture == :hopping and move is :trip(giggling) {
    (@posture, duration) = (:fallen, giggling)
    @rhythm = Rhythm { period: @ability.natural }
  } else {
    (@rhythm, duration) = @rhythm.follow(@listen(murmur, beat), @ability.natural)
    @posture = :hopping
    if move is :hop(to) { @at = to }
  }

  (@since, @until) = (@until, @until + duration)
}

// Whether the beat is near enough, and still remembered, when this voter comes down.
pub spec fn Voter.hears_drum(self, beat: Beat?) -> Bool {
  beat is some(boom)
    and @at.is_within(boom.volume.reach, boom.at)
    and @until - boom.time <= drum.memory
}

// A voter who lands follows what they hear. A fall knocks the rhythm out of them, and they hear
// nothing on the way up.
pub spec fn is_next_rhythm(before: Voter, after: Voter, murmur: Murmur, beat: Beat?) -> Bool {
  (natural, hop_time) = (before.ability.natural, after.until - after.since)
  match after.posture {
    :hopping => {
      heard = if before.hears_drum(beat) { before.listen(murmur, beat) } else { murmur }
      (caught, caught_time) = before.rhythm.follow(heard, natural)
      after.rhythm == caught and hop_time == caught_time
    }
    :fallen => after.rhythm == Rhythm { period: natural }
    :rising => after.rhythm == before.rhythm and hop_time == before.rhythm.period
  }
}

// They gain no zeal, their tempo gets no farther from their natural one, and a hop is just that
// long.
pub spec fn keeps_own_time(before: Voter, after: Voter) -> Bool {
  (was, natural) = (before.rhythm.period, before.ability.natural)
  after.rhythm.zeal <= before.rhythm.zeal
    and min(was, natural) <= after.rhythm.period <= max(was, natural)
    and (after.posture == :fallen or after.until - after.since == after.rhythm.period)
}

fn Voter.listen(self, take murmur: Murmur, beat: Beat?) -> Murmur {
  claim (result != murmur) == @hears_drum(beat)

  if beat is some(boom) {
    murmur.hear_drum(i16.wrap(boom.time - @until), boom.period, boom.loudness(@at, @until))
  }

  murmur
}

// The same voter in every way, but on the other side.
pub spec fn Voter.turncoat(self) -> Voter { Voter { ..self, camp: @camp.rival() } }

fn Voter.carried_on(take self, move: Move, murmur: Murmur, beat: Beat?) -> Voter {
  @carry_on(move, murmur, beat)
  self
}

// This covers hearing the drum, catching a rhythm, hopping, falling and getting up.
pub proof fn both_camps_carry_on_alike(person: Voter, move: Move, murmur: Murmur, beat: Beat?) {
  claim if person.carried_on(move, murmur, beat) returns loyal
      and person.turncoat().carried_on(move, murmur, beat) returns disloyal {
    disloyal == loyal.turncoat()
  }
}
