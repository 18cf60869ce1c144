// The band: one drum, two springs and a goose.
import browser
import ./cues { Cues }
import ./world { Noise }

pub var is_on = true
var cued = Cues()

// The browser may refuse to switch them on, or take a moment over it. Whatever was played meanwhile
// would be saved up, and all come out at once.
pub port Speakers {
  switch_on()
  are_on() -> Bool
  play(noise: Noise)
}

// A browser allows sound only after a click or a key press. Browsers differ over which moment of a
// click counts, so they're asked at each.
pub fn wake() { Speakers.switch_on() }

pub fn press(by_finger: Bool = false) {
  @cued.press(by_finger)
  wake()
}

pub fn lift(by_finger: Bool) {
  @cued.lift(by_finger)
  wake()
}

pub fn cancel(by_finger: Bool) {
  @cued.cancel(by_finger)
  wake()
}

// Drops any noise that's waiting for the speakers.
pub fn forget() { @cued.forget() }

// Call this once a frame, with the milliseconds that the race's clock has moved on by.
pub fn play(noises: [Noise], passed: Size) {
  // No sound is ever left with the browser to come out later.
  claim before Speakers.play(_) { last Speakers.are_on returned true }

  for noise in @cued.due(noises, passed, are_on: Speakers.are_on()) {
    if @is_on { Speakers.play(noise) }
  }
}

pub fn toggle() { @is_on = not @is_on }

// A note slides between two pitches, in hertz, as it dies away. Its times are in seconds.
data Note { from: F64, to: F64, length: F64, volume: F64, delay: F64 = 0.0, is_reedy: Bool = false }

const fanfare = [262.0, 330.0, 392.0, 523.0, 392.0, 508.0]  // The last note is meant to be flat.

fn notes(noise: Noise) -> List<Note> {
  match noise {
    :drum => [Note { from: 190.0, to: 45.0, length: 0.35, volume: 0.7 }]
    :soft_drum => [Note { from: 140.0, to: 70.0, length: 0.45, volume: 0.25 }]
    :bounce(:rhubarb) => [Note { from: 260.0, to: 620.0, length: 0.25, volume: 0.06 }]
    :bounce(:custard) => [Note { from: 130.0, to: 330.0, length: 0.3, volume: 0.1 }]
    :honk => [0.0, 0.22].map(delay => Note {
      from: 440.0,
      to: 330.0,
      length: 0.3,
      volume: 0.12,
      delay,
      is_reedy: true,
    })
    :fanfare => List.filled_by(fanfare.size, k => {
      pitch = fanfare[k]
      Note { from: pitch, to: pitch, length: 0.7, volume: 0.1, delay: F64(k) * 0.2, is_reedy: true }
    })
  }
}

expect notes(:soft_drum).all(soft => notes(:drum).all(loud => soft.volume < loud.volume / 2))

var audio: AudioContext? = none

// A browser that refuses doesn't answer, so this may wait until the next call.
action resume(context: AudioContext) {
  restart if running

  await context.resume() catch _ {}  // They stay off, and the next press asks again.
}

pub data BrowserSpeakers {}

pub BrowserSpeakers is Speakers {
  fn switch_on(self) {
    if sound.audio is none and window.supports("AudioContext") { sound.audio = AudioContext() }
    if sound.audio is some(context) and context.state != :running { resume(context) }
  }

  fn are_on(self) -> Bool { sound.audio?.state == some(:running) }

  fn play(self, noise: Noise) {
    context = sound.audio else return
    for note in notes(noise) {
      start = context.current_time + note.delay
      tone = OscillatorNode(context, type: if note.is_reedy { :sawtooth } else { :triangle })
      tone.frequency.set_value_at_time(note.from, start)
      tone.frequency.exponential_ramp_to_value_at_time(note.to, start + note.length)
      volume = GainNode(context)
      volume.gain.set_value_at_time(note.volume, start)
      volume.gain.exponential_ramp_to_value_at_time(0.001, start + note.length)
      tone.connect(volume)
      volume.connect(context.destination)
      tone.start(start)
      tone.stop(start + note.length)
    }
  }
}
