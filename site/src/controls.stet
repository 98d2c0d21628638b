// Turns keys and the pointer into moves of the stick.
import ./game
import ./rules/flight { Tilt, stick_limit }
import ./rules/sheet

pub fn press_key(event: KeyEvent) {
  if event.ctrl or event.meta or event.alt { return }
  if event.code is "Escape" | "KeyP" and not event.repeat {
    if game.phase == :flying { game.pause() } else { game.resume() }
  } else if game.phase == :flying and game.push_of(event.code) is not none {
    event.prevent_default()
    game.hold_key(event.code)
  }
}

// Pointing at a word on the flat copy tilts it toward the rain.
pub fn point_at_sheet(event: PointerEvent) {
  scale = F64(sheet.width) / event.width
  game.steer_to(Tilt.exposing(event.x * scale, event.y * scale))
}

// A mouse sets the stick by where it is. A finger nudges it, so that it needn't hide the words.
pub fn point_at_sky(event: PointerEvent) {
  if event.touch {
    game.steer_by(Tilt { roll: event.dx, dive: -event.dy } * (2.0 * stick_limit / event.width))
  } else {
    from_center = Tilt { roll: event.x / event.width - 0.5, dive: 0.5 - event.y / event.height }
    game.steer_to(from_center * (2.0 * stick_limit))
  }
}
