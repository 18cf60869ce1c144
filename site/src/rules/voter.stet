// One supporter in a sack.
import ./camp { Camp }
import ./drum { Beat }
import ./rhythm { Murmur, Period, Rhythm }
import ./spot { Spot }

pub const longest_fall = 4000

pub type FallTime = Int where 1000 <= it <= longest_fall

// `stride` is the longest hop in spots, and `clumsiness` is a percentage of the usual.
pub data Ability { natural: Period, stride: u8, clumsiness: u8 }

// `rising` is the first hop after a fall, which didn't begin with a landing.
pub type Posture = hopping | fallen | rising

// What a voter would like to do on landing.
pub type Move = hop(Spot) | trip(FallTime)

// A voter is hopping or lying from the time `since` to the time `until`. `at` is the spot that they
// hold, which in a hop is the one that they'll land on.
pub type Voter {
  pub readonly camp: Camp,
  pub readonly ability: Ability,
  pub readonly rhythm: Rhythm,
  pub readonly posture: Posture,
  pub readonly from: Spot,
  pub readonly at: Spot,
  pub readonly since: Int,
  pub readonly until: Int,
}
  claim @since < @until <= @since + longest_fall

// A voter who is in the air at time 0, and will first land after `delay`.
pub fn Voter.new(camp: Camp, ability: Ability, at: Spot, delay: Size) -> Voter {
  claim result.camp == camp and result.ability == ability and result.at == at
  claim result.since <= 0 < result.until

  until = 1 + delay % ability.natural
  since = until - ability.natural
  own = Rhythm { period: ability.natural }
  Voter { camp, ability, rhythm: own, posture: :rising, from: at, at, since, until }
}

pub fn Voter.has_landed_after(self, time: Int) -> Bool { @posture == :hopping and @since > time }

// Ends a hop or a fall, and begins the next. Nothing else changes a voter, so a rhythm can only
// come from their neighbors' murmur or from the drum.
pub fn Voter.carry_on(edit self, move: Move, murmur: Murmur, beat: Beat?) {
  claim @camp == old @camp and @ability == old @ability and @since == old @until
  claim @at == old @at or move == :hop(@at)
  claim (@posture == :rising) == (old @posture == :fallen)
  claim (@posture == :fallen) == (old @posture == :hopping and move is :trip(_))

  // With nothing to hear, a voter only drifts back toward their own tempo.
  claim if murmur == Murmur.silence() and is_unheard(beat, old @at) and @posture == :hopping {
    @until - @since == @rhythm.period
      and min(old @rhythm.period, @ability.natural)
        <= @rhythm.period
        <= max(old @rhythm.period, @ability.natural)
  }

  @from = @at
  var duration: Int = @rhythm.period
  if @posture == :fallen {
    @posture = :rising
  } else if @posture == :hopping and move is :trip(giggling) {
    (@posture, duration) = (:fallen, giggling)
    @rhythm = Rhythm { period: @ability.natural }
  } else {
    (@rhythm, duration) = @rhythm.follow(@listen(murmur, beat), @ability.natural)
    @posture = :hopping
    if move is :hop(to) { @at = to }
  }

  (@since, @until) = (@until, @until + duration)
}

spec fn is_unheard(beat: Beat?, listener: Spot) -> Bool {
  if beat is some(boom) { not listener.is_within(drum.earshot, boom.at) } else { true }
}

fn Voter.listen(self, take murmur: Murmur, beat: Beat?) -> Murmur {
  if beat is some(boom) {
    murmur.hear_drum(i16.wrap(boom.time - @until), boom.period, boom.loudness(@at, @until))
  }

  murmur
}
