// Turns keys and the pointer into moves of the stick.
import browser
import ./game
import ./rules/flight { Tilt, stick_limit }
import ./rules/sheet
import ./stick

// Keys are known by their place on the keyboard, which Shift and Caps Lock don't change.
table push_of(key: Str) -> Tilt? {
  "ArrowLeft" or "KeyA"  => Tilt { roll: -1.0 }
  "ArrowRight" or "KeyD" => Tilt { roll: 1.0 }
  "ArrowUp" or "KeyW"    => Tilt { dive: 1.0 }
  "ArrowDown" or "KeyS"  => Tilt { dive: -1.0 }
  else                   => none
}

pub fn press_key(event: KeyEvent) {
  if event.ctrl or event.meta or event.alt { return }
  if event.code is "Escape" | "KeyP" and not event.repeat {
    if game.phase == :flying { game.pause() } else { game.resume() }
  } else if game.phase == :flying and push_of(event.code) is some(push) {
    event.prevent_default()
    stick.hold(event.code, push)
  }
}

pub fn release_key(event: KeyEvent) { stick.release(event.code) }

// Pointing at a word on the flat copy tilts it toward the rain.
pub fn point_at_sheet(event: PointerEvent) { expose(event.x, event.y, event.width) }

fn expose(x: F64, y: F64, shown_width: F64) {
  if game.phase != :flying { return }
  scale = F64(sheet.width) / shown_width
  stick.move_to(Tilt.exposing(x * scale, y * scale))
}

// A browser hands a touch to any button that's under part of the fingertip. This gives the flat
// copy every touch whose middle is on it.
pub fn claim_touches(flat_copy: Element) {
  window.on_pointerdown(event => {
    if is_on_the_sheet(event.client_x, event.client_y) and not is_canvas(event.target) {
      box = flat_copy.get_bounding_client_rect()
      expose(event.client_x - box.left, event.client_y - box.top, box.width)
      flat_copy.set_pointer_capture(event.pointer_id)
    }
  })

  // This stops the press. It would stop a scroll too, so it spares a touch that has gone to the
  // right place while there's nothing to steer.
  window.on_touchstart(
    event => for touch in event.changed_touches {
      is_harmless = game.phase != :flying and is_canvas(touch.target)
      if is_on_the_sheet(touch.client_x, touch.client_y) and not is_harmless {
        event.prevent_default()
      }
    },
    passive: false,
  )
}

fn is_canvas(target: EventTarget?) -> Bool { target?.as<HTMLCanvasElement>() is not none }

fn is_on_the_sheet(x: F64, y: F64) -> Bool {
  document.element_from_point(x, y)?.closest(".sheet") is not none
}

// A mouse sets the stick by where it is. A finger nudges it, so that it needn't hide the words.
pub fn point_at_sky(event: PointerEvent) {
  if game.phase != :flying { return }
  if event.touch {
    stick.move_by(Tilt { roll: event.dx, dive: -event.dy } * (2.0 * stick_limit / event.width))
  } else {
    from_center = Tilt { roll: event.x / event.width - 0.5, dive: 0.5 - event.y / event.height }
    stick.move_to(from_center * (2.0 * stick_limit))
  }
}
