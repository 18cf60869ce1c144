// They run out the race without you, in the time that the page can spare.
import ./world { World }

// Some browsers' clocks stand still for a tenth of a second. If it hasn't moved after this many
// ticks, it's no guide to when they should stop.
const unclocked_ticks = 10

// A slow frame gives the real race more to catch up on, so they never take over this many
// milliseconds, or on a slow machine each frame would be slower than the last.
const longest_turn = 16.0

// They take half as long as the last frame did, which leaves the rest for moving and answering.
pub fn count(edit world: World, last_frame: F32) {
  allowed = (min(last_frame / 2, longest_turn) * 1000).to_int_clamped()
  began = Clock.monotonic_micros()
  var ticks = 0
  while world.is_counting() {
    world.count_on()
    ticks += 1
    spent = Clock.monotonic_micros() - began
    if spent >= allowed or (spent == 0 and ticks == unclocked_ticks) { return }
  }
}
