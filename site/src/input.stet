// All that a press, a lift and a cancel do. Each may send the world a command, which waits here for
// the next frame. Each also tells the sound, since a first beat has to wait for the speakers.
import browser
import shading { Vec2, vec2 }
import extra/gestures { Motion, Pointers }
import ./sound
import ./world { Command }

// The scene is the town, with the scoreboard and the crier. The controls send their own commands.
pub type Area = scene | controls

var waiting: List<Command> = []
var held_keys: List<Text> = []
var pointers = Pointers.new()
var began_on_town = false

pub fn send(command: Command) { @waiting.push(command) }

pub fn take_commands() -> List<Command> { replace(edit @waiting, []) }

// A press anywhere asks for the speakers, and lets the noise that it makes wait for them. The main
// button also begins a gesture, unless it's on the controls, and the world hears of one that begins
// on the town itself.
pub fn press(area: Area, event: PointerEvent) {
  sound.press(by_finger: is_finger(event))
  if event.button != 0 or area == :controls { return }
  @pointers.press(event)
  if @pointers.count() > 1 { return }
  @began_on_town = browser.event_of(event.handle)?.target?.as<HTMLCanvasElement>() is not none
  if @began_on_town { send(:touch(in_window(event.x, event.y, event))) }
}

// A lift asks for the speakers again. After a tap, or a press on the controls, a noise that's still
// waiting gets another second. After a drag or a pinch it's dropped, as the crowd gets no beat.
pub fn lift(area: Area, event: PointerEvent) {
  is_tap = area == :scene and @pointers.lift(event)
  if is_tap and @began_on_town { send(:tap(in_window(event.x, event.y, event))) }
  if is_tap or area == :controls {
    sound.lift(by_finger: is_finger(event))
  } else {
    sound.cancel(by_finger: is_finger(event))
  }
}

// The browser has taken the pointer away, as for a phone call. That's no tap, and its noise is
// dropped.
pub fn cancel(area: Area, event: PointerEvent) {
  if area == :scene { @pointers.cancel(event) }
  sound.cancel(by_finger: is_finger(event))
}

// This is one more moment of a click at which a browser may allow sound.
pub fn mouse_down() { sound.wake() }

pub fn move(event: PointerEvent) {
  if @pointers.move(event) is some(motion) { look(motion, event) }
}

pub fn turn_wheel(event: PointerEvent) { look(gestures.wheel(event, always_zooms: true), event) }

table way_of(code: Str) -> Vec2? {
  "ArrowLeft" or "KeyA"  => vec2(-1, 0)
  "ArrowRight" or "KeyD" => vec2(1, 0)
  "ArrowUp" or "KeyW"    => vec2(0, -1)
  "ArrowDown" or "KeyS"  => vec2(0, 1)
  else                   => none
}

pub fn key_down(event: KeyEvent) {
  if event.ctrl or event.meta or event.alt { return }
  match event.key {
    " " => {
      event.prevent_default()  // Space is always the drum, even when a button has the focus.
      press_noisy_key(event, :beat)
    }
    "g" | "G" => press_noisy_key(event, :shoo)
    "Enter" => press_noisy_key(event, none)  // The button that has the focus sends the command.
    "l" | "L" => if not event.repeat { send(:toggle_lullaby) }
    "+" | "=" => zoom(1.25)
    "-" => zoom(0.8)
    else => if way_of(event.code) is not none and not @held_keys.has(event.code) {
      hold(@held_keys + [event.code])
    }
  }
}

// A key that can make a noise is a press to the sound, as a click is. Holding it down counts once.
fn press_noisy_key(event: KeyEvent, command: Command?) {
  if event.repeat { return }
  sound.press()
  if command is some(asked) { send(asked) }
}

pub fn key_up(event: KeyEvent) {
  if event.key == " " { event.prevent_default() }
  if @held_keys.has(event.code) { hold(@held_keys.filter(code => code != event.code)) }
}

// A new world doesn't know which keys are already down.
pub fn resend_held_keys() {
  if not @held_keys.is_empty() { hold(@held_keys) }
}

// A key that's let go in another window is never reported.
task release_keys {
  loop {
    await Window.wait_for(["blur"])
    if not @held_keys.is_empty() { hold([]) }
  }
}

fn hold(take codes: List<Text>) {
  var way = Vec2.zero()
  for step in codes.filter_map(code => way_of(code)) { way += step }
  @held_keys = codes
  send(:steer(way))
}

fn look(motion: Motion, event: PointerEvent) {
  (at, drag) = (in_window(motion.x, motion.y, event), in_window(motion.dx, motion.dy, event))
  send(:look(at, drag, F32(motion.scale)))
}

fn zoom(scale: F32) { send(:look(vec2(0.5, 0.5), Vec2.zero(), scale)) }

// A browser treats a pen like a finger, and may allow no sound until it's lifted.
fn is_finger(event: PointerEvent) -> Bool { event.touch or event.pen }

fn in_window(x: F64, y: F64, event: PointerEvent) -> Vec2 {
  vec2(F32(x / max(event.width, 1.0)), F32(y / max(event.height, 1.0)))
}
