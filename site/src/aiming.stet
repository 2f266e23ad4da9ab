// Plants the flag, by the pointer or by the arrow keys.
import widgets/toasts
import ./drawing { Point }
import ./ground { Vector }
import ./session

const small_step_meters = 100
const large_step_meters = 500

// The pointer that's dragging the flag. A second finger on the map is ignored.
var holder: Int? = none

// If the map is taken away in the middle of a drag, the pointer's release is never heard.
task let_go {
  run while session.game.stage != :planning

  @holder = none
}

pub fn press(event: PointerEvent) {
  if event.button != 0 or @holder is not none { return }
  if session.game.stage == :watching {
    toasts.show("See the pilot's plan first, and then plant your flag.")
  }

  if session.game.stage != :planning { return }
  @holder = event.id
  drag(event)
}

pub fn drag(event: PointerEvent) {
  if @holder != event.id { return }
  at = Point { x: event.x, y: event.y } * (drawing.width / event.width)
  session.plant(drawing.meters(at))
}

pub fn release(event: PointerEvent) {
  if @holder == event.id { @holder = none }
}

// The flag starts from the launch field, so the keys can follow the route that's in her head.
pub fn nudge(event: KeyEvent) {
  if session.game.stage != :planning or event.alt or event.ctrl or event.meta { return }
  direction = match event.key {
    "ArrowLeft" => Vector { x: -1 }
    "ArrowRight" => Vector { x: 1 }
    "ArrowUp" => Vector { y: -1 }
    "ArrowDown" => Vector { y: 1 }
    else => return
  }

  event.prevent_default()
  step = direction.times(if event.shift { large_step_meters } else { small_step_meters })
  session.plant((session.game.draft else session.game.launch_field()).plus(step))
}
