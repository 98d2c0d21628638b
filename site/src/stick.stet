// The stick that the plane follows. It stays where it's put, so that a word can be held in the
// rain.
import ./rules/flight { Tilt }

pub var tilt = Tilt {}

// Which way each key that's held is pushing it.
var pushes = Map<Text, Tilt>()

// A push moves it by this much in a second.
const push_speed = 0.8

pub fn move_to(wanted: Tilt) { @tilt = wanted.limited() }
pub fn move_by(change: Tilt) { move_to(@tilt + change) }

pub fn hold(key: Str, push: Tilt) { @pushes[key] = push }
pub fn release(key: Str) { _ = @pushes.swap_remove(key) }
pub fn release_all() { @pushes = Map<Text, Tilt>() }

pub fn follow_pushes(seconds: F64) {
  for _, push in @pushes { move_by(push * (push_speed * seconds)) }
}
