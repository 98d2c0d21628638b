// Steers the page's plane. The same flight is flown in the test, a frame at a time, so that a test
// knows just what the page should show. It needs `with Luck = KnownRain { … }`. Most tests only
// need `fly_and_wash`, which is at the end, below the steps that it's made of.
import test_tabs { BrowserTab, wait }
import ./luck { Luck }
import ./player { is_showing, nose, point_at_sheet, wait_for_the_reply, water }
import ./rules/flight { Flight, Tilt }
import ./rules/note { Note }
import ./rules/own_note { compose }
import ./rules/pilot { rude_words }
import ./rules/sheet { Spot, Wing }

pub data KnownRain { number: Int }

pub KnownRain is Luck {
  fn seed(self) -> Int { @number }
}

// The pointer is held at a place on the sheet for some frames, of which there are four a second.
pub data Move { x: Int, y: Int, frames: Int }

pub fn nose_down(frames: Int) -> Move { Move { x: nose.x, y: nose.y, frames } }

pub fn twin_of(text: Str, seed: Int) -> Flight {
  :ready(note) = compose("Al", text) else panic("the note should fit")
  note.flight(seed)
}

pub fn follow(edit twin: Flight, move: Move) {
  for _ in 0..move.frames { twin.advance(0.25, Tilt.exposing(F64(move.x), F64(move.y))) }
}

// Starts the flight of the note that's showing, and returns its twin.
pub fn throw(tab: BrowserTab, note: Note) -> Flight {
  expect is_showing(tab, note)
  tab.click("Fly it")
  note.flight(Luck.seed())
}

// Writes a note and throws it, and returns the twin of its flight.
pub fn throw_note(tab: BrowserTab, text: Str) -> Flight {
  tab.click("Write your own")
  tab.type("To", "Al")
  tab.type("Note", text)
  tab.click("Fold it")
  tab.click("Fly it")
  twin_of(text, Luck.seed())
}

pub fn fly(tab: BrowserTab, edit twin: Flight, move: Move) {
  point_at_sheet(tab, move.x, move.y)
  wait(250ms * move.frames)
  follow(edit twin, move)
  expect water(tab)
    == [Wing.left, :right].map(wing => twin.letter.water_on(wing).with_noun("drop", "drops"))
}

// Holds this spot in the rain, allowing for the sag, until the word at this position has so many
// drops. Each move of the pointer is slow in Chromium, so it finds how long to hold just one.
pub fn wet_word(tab: BrowserTab, edit twin: Flight, position: Int, spot: Spot, drops: Int) {
  drift = Tilt { roll: twin.sag() }.exposed_spot().x - sheet.middle
  aim = Move { x: spot.x - drift, y: spot.y, frames: 1 }
  var ahead = copy twin, frames = 0
  while ahead.letter.words[position].drops < drops {
    expect not ahead.has_arrived()
    follow(edit ahead, aim)
    frames += 1
  }

  fly(tab, edit twin, Move { ..aim, frames })
}

// Holds each of these words in the rain until it's gone.
pub fn wash(tab: BrowserTab, edit twin: Flight, words: [Text]) {
  for position, word in copy twin.letter.words {
    if words.has(word.text) { wet_word(tab, edit twin, position, word.area.center(), 5) }
  }
}

pub fn shelter_to_the_window(tab: BrowserTab, edit twin: Flight) {
  var ahead = copy twin, frames = 0
  while not ahead.has_arrived() {
    follow(edit ahead, nose_down(1))
    frames += 1
  }

  fly(tab, edit twin, nose_down(frames))
  wait_for_the_reply(tab)
}

// Washes out the rude words and the `unwanted` ones, and waits for the reply's buttons.
pub fn fly_and_wash(tab: BrowserTab, note: Note, unwanted: [Text]) -> ignorable Flight {
  var twin = throw(tab, note)
  wash(tab, edit twin, rude_words(note) + unwanted)
  shelter_to_the_window(tab, edit twin)
  twin
}
