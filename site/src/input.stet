// Turns the pointer and the keys into commands, which wait here for the next frame.
import shading { Vec2, vec2 }
import extra/gestures { Motion, Pointers }
import ./world { Command }

var waiting: List<Command> = []
var pointers = Pointers.new()

pub fn send(command: Command) { @waiting.push(command) }

pub fn take_commands() -> List<Command> { replace(edit @waiting, []) }

pub fn press(event: PointerEvent) { @pointers.press(event) }

pub fn move(event: PointerEvent) {
  if @pointers.move(event) is some(motion) { look(motion, event) }
}

pub fn lift(event: PointerEvent) { @pointers.lift(event) }

pub fn cancel(event: PointerEvent) { @pointers.cancel(event) }

pub fn turn_wheel(event: PointerEvent) { look(gestures.wheel(event, always_zooms: true), event) }

fn look(motion: Motion, event: PointerEvent) {
  (at, drag) = (in_window(motion.x, motion.y, event), in_window(motion.dx, motion.dy, event))
  send(:look(at, drag, F32(motion.scale)))
}

fn in_window(x: F64, y: F64, event: PointerEvent) -> Vec2 {
  vec2(F32(x / max(event.width, 1.0)), F32(y / max(event.height, 1.0)))
}
