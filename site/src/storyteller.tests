// Plays the stories on the page, and puts stories that are partly told in its storage.
import json
import test_tabs { BrowserTab, css, wait }
import ./luck { Luck }
import ./player { wait_to_arrive }
import ./rules/archive { Archive }
import ./rules/correspondence { Flying, sent_as }
import ./rules/flight { Flight, Tilt }
import ./rules/notes { Note }
import ./rules/pilot { rude_words }
import ./rules/sheet
import ./rules/stories
import ./rules/story { Chapter }
import ./twin { Move, fly, follow, held_until_wet }

pub fn cake(chapter: Chapter) -> Note { stories.all[0].note(chapter) }

// Whether this is the note on the flat copy, and it's dry.
pub fn is_showing(tab: BrowserTab, note: Note) -> Bool {
  tab.name_of(css("#flat-copy")) == "The letter, unfolded. It reads: {note.text}"
}

// Saves these letters of the cake's story, and opens the page again.
pub fn begin_with(tab: BrowserTab, letters: [(Chapter, Flying)]) {
  var archive = Archive()
  for (chapter, flying) in letters {
    expect archive.keep(stories.all[0], sent_as(stories.all[0], chapter, flying))
  }

  tab.store(:unsent, "letters", json.encode(archive))
  tab.reload()
}

pub fn wait_for_the_reply(tab: BrowserTab) {
  wait_to_arrive(tab)
  tab.click("Skip to the reply")
  wait(1s)
}

// Holds each of these words in the rain until it's gone.
pub fn wash(tab: BrowserTab, edit twin: Flight, words: [Text]) {
  for position, word in copy twin.letter.words {
    if not words.has(word.text) { continue }
    drift = Tilt { roll: twin.sag() }.exposed_spot().x - sheet.middle
    aim = Move { x: word.area.center().x - drift, y: word.area.center().y, frames: 1 }
    fly(tab, edit twin, held_until_wet(twin, aim, position, 5))
  }
}

pub fn shelter_to_the_window(tab: BrowserTab, edit twin: Flight) {
  shelter = Move { x: 380, y: 5, frames: 1 }
  var ahead = copy twin, frames = 0
  while not ahead.has_arrived() {
    follow(edit ahead, shelter)
    frames += 1
  }

  fly(tab, edit twin, Move { ..shelter, frames })
  wait_for_the_reply(tab)
}

// Starts the flight of the note that's showing, and returns its twin.
pub fn throw(tab: BrowserTab, note: Note) -> Flight {
  expect is_showing(tab, note)
  tab.click("Fly it")
  note.flight(Luck.seed())
}

// Washes out the rude words and the `unwanted` ones, and waits for the reply's buttons.
pub fn fly_and_wash(tab: BrowserTab, note: Note, unwanted: [Text]) -> ignorable Flight {
  var twin = throw(tab, note)
  wash(tab, edit twin, rude_words(note) + unwanted)
  shelter_to_the_window(tab, edit twin)
  twin
}

pub fn fly_unsteered(tab: BrowserTab) {
  tab.click("Fly it")
  wait_for_the_reply(tab)
}

// The delivered words of each letter in Letters, which is opened and closed again.
pub fn kept_words(tab: BrowserTab) -> List<Text> {
  tab.click("Letters")
  words = tab.texts(css(".kept .words"))
  tab.click("Close")
  words
}

pub fn hearts(tab: BrowserTab) -> Text { tab.name_of(css(".answer .hearts")) }
pub fn buttons(tab: BrowserTab) -> List<Text> { tab.texts(css(".cards button")) }
