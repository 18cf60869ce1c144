// Turns the pointer and the keys into commands, which wait here for the next frame.
import browser
import shading { Vec2, vec2 }
import extra/gestures { Motion, Pointers }
import ./sound
import ./world { Command }

var waiting: List<Command> = []
var held_keys: List<Text> = []
var pointers = Pointers.new()
var began_on_town = false

pub fn send(command: Command) { @waiting.push(command) }

pub fn take_commands() -> List<Command> { replace(edit @waiting, []) }

pub fn press(event: PointerEvent) {
  if event.button != 0 { return }
  @pointers.press(event)
  if @pointers.count() > 1 { return }
  @began_on_town = browser.event_of(event.handle)?.target?.as<HTMLCanvasElement>() is not none
  if @began_on_town { send(:touch(in_window(event.x, event.y, event))) }
}

pub fn move(event: PointerEvent) {
  if @pointers.move(event) is some(motion) { look(motion, event) }
}

pub fn lift(event: PointerEvent) {
  is_tap = @pointers.lift(event)
  if not is_tap { sound.forget() }
  if is_tap and @began_on_town { send(:tap(in_window(event.x, event.y, event))) }
}

pub fn cancel(event: PointerEvent) { @pointers.cancel(event) }

pub fn turn_wheel(event: PointerEvent) { look(gestures.wheel(event, always_zooms: true), event) }

table way_of(code: Str) -> Vec2? {
  "ArrowLeft" or "KeyA"  => vec2(-1, 0)
  "ArrowRight" or "KeyD" => vec2(1, 0)
  "ArrowUp" or "KeyW"    => vec2(0, -1)
  "ArrowDown" or "KeyS"  => vec2(0, 1)
  else                   => none
}

table zoom_of(name: Str) -> F32? {
  "+" or "=" => 1.25
  "-"        => 0.8
  else       => none
}

// Space is always the drum, even when a button has the focus. Enter presses that.
pub fn key_down(event: KeyEvent) {
  if event.ctrl or event.meta or event.alt { return }
  if event.key is " " | "Enter" | "g" | "G" and not event.repeat { sound.press() }
  if event.key == " " {
    event.prevent_default()
    if not event.repeat { send(:beat) }
  } else if event.key is "l" | "L" {
    if not event.repeat { send(:toggle_lullaby) }
  } else if event.key is "g" | "G" {
    if not event.repeat { send(:shoo) }
  } else if zoom_of(event.key) is some(scale) {
    send(:look(vec2(0.5, 0.5), Vec2.zero(), scale))
  } else if way_of(event.code) is not none and not @held_keys.has(event.code) {
    hold(@held_keys + [event.code])
  }
}

pub fn key_up(event: KeyEvent) {
  if event.key == " " { event.prevent_default() }
  if @held_keys.has(event.code) { hold(@held_keys.filter(code => code != event.code)) }
}

// A new world doesn't know which keys are already down.
pub fn resend_held_keys() {
  if not @held_keys.is_empty() { hold(@held_keys) }
}

// A key that's let go in another window is never reported.
task release_keys {
  loop {
    await Window.wait_for(["blur"])
    if not @held_keys.is_empty() { hold([]) }
  }
}

fn hold(take codes: List<Text>) {
  var way = Vec2.zero()
  for step in codes.filter_map(code => way_of(code)) { way += step }
  @held_keys = codes
  send(:steer(way))
}

fn look(motion: Motion, event: PointerEvent) {
  (at, drag) = (in_window(motion.x, motion.y, event), in_window(motion.dx, motion.dy, event))
  send(:look(at, drag, F32(motion.scale)))
}

fn in_window(x: F64, y: F64, event: PointerEvent) -> Vec2 {
  vec2(F32(x / max(event.width, 1.0)), F32(y / max(event.height, 1.0)))
}
