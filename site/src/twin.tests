// Flies the same flight on the page and in the test, a frame at a time, so that a test knows just
// what the page should show.
import test_tabs { BrowserTab, wait }
import ./luck { Luck }
import ./player { point_at_sheet, water }
import ./rules/flight { Flight, Tilt }
import ./rules/own_note { compose }
import ./rules/sheet { Wing }

pub data KnownRain { number: Int }

pub KnownRain is Luck {
  fn seed(self) -> Int { @number }
}

// The pointer is held at a place on the sheet for some frames, of which there are four a second.
pub data Move { x: Int, y: Int, frames: Int }

pub fn twin_of(text: Str, seed: Int) -> Flight {
  :ready(note) = compose("Al", text) else panic("the note should fit")
  note.flight(seed)
}

pub fn follow(edit twin: Flight, move: Move) {
  for _ in 0..move.frames { twin.advance(0.25, Tilt.exposing(F64(move.x), F64(move.y))) }
}

// Writes a note and throws it, and returns the twin of its flight.
pub fn throw_note(tab: BrowserTab, text: Str) -> Flight {
  tab.click("Write your own")
  tab.type("To", "Al")
  tab.type("Note", text)
  tab.click("Fold it")
  tab.click("Fly it")
  twin_of(text, Luck.seed())
}

pub fn fly(tab: BrowserTab, edit twin: Flight, move: Move) {
  point_at_sheet(tab, move.x, move.y)
  wait(250ms * move.frames)
  follow(edit twin, move)
  expect water(tab)
    == [Wing.left, :right].map(wing => twin.letter.water_on(wing).with_noun("drop", "drops"))
}

// Each move of the pointer is slow in Chromium, so this finds how long to hold just one, for the
// word at this position to have so many drops.
pub fn held_until_wet(twin: Flight, aim: Move, position: Int, drops: Int) -> Move {
  var ahead = copy twin, frames = 0
  while ahead.letter.words[position].drops < drops {
    expect not ahead.has_arrived()
    follow(edit ahead, Move { ..aim, frames: 1 })
    frames += 1
  }

  Move { ..aim, frames }
}
