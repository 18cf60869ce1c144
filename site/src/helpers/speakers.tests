// Speakers for the page's tests, and what has come out of them.
import ../sound { Speakers }
import ../world { Noise }

// They only come on if they're asked to while the browser allows it, and then not while `is_slow`.
pub data FakeSpeakers { is_allowed: Bool = true, is_slow: Bool = false, is_asked: Bool = false }

pub FakeSpeakers is Speakers {
  fn switch_on(edit self) { @is_asked = @is_asked or @is_allowed }

  fn are_on(self) -> Bool { @is_asked and not @is_slow }

  fn play(self, noise: Noise) {
    if not @are_on() { panic("{noise} came before the speakers were on") }
  }
}

pub fn noises_heard() -> List<Noise> { Speakers.play.calls.map(call => call.args.noise) }

pub fn times_heard(noise: Noise) -> Int { noises_heard().count(it => it == noise) }
