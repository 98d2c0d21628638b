// Plays the stories on the page, and puts stories that are partly told in its storage.
import json
import test_tabs { BrowserTab, css, wait }
import ./luck { Luck }
import ./player { wait_to_arrive }
import ./rules/archive { Archive }
import ./rules/correspondence { Flying, sent_as }
import ./rules/flight { Flight, Tilt }
import ./rules/notes { Note }
import ./rules/sheet
import ./rules/stories
import ./rules/story { Chapter }
import ./rules/tone
import ./twin { Move, fly, follow, held_until_wet }

pub fn cake(chapter: Chapter) -> Note { stories.all[0].note(chapter) }

// Whether this is the note on the flat copy, and it's dry.
pub fn is_showing(tab: BrowserTab, note: Note) -> Bool {
  tab.name_of(css("#flat-copy")) == "The letter, unfolded. It reads: {note.text}"
}

// Saves these letters of the cake's story, and opens the page again.
pub fn begin_with(tab: BrowserTab, letters: [(Chapter, Flying)]) {
  var archive = Archive()
  for (chapter, flying) in letters {
    expect archive.keep(stories.all[0], sent_as(stories.all[0], chapter, flying))
  }

  tab.store(:unsent, "letters", json.encode(archive))
  tab.reload()
}

pub fn wait_for_the_reply(tab: BrowserTab) {
  wait_to_arrive(tab)
  tab.click("Skip to the reply")
  wait(1s)
}

// Steers a flight that has just begun, to wash out the `unwanted` words and every rude one but
// those that are `spared`. It returns the flight's twin, once the reply's buttons are ready.
pub fn wash(tab: BrowserTab, note: Note, unwanted: [Str], spared: [Str] = []) -> Flight {
  var twin = note.flight(Luck.seed())
  for position, word in note.letter().words {
    is_wanted = tone.tone_of(word.text) != :rude and not unwanted.has(word.text)
    if is_wanted or spared.has(word.text) { continue }
    drift = Tilt { roll: twin.sag() }.exposed_spot().x - sheet.middle
    aim = Move { x: word.area.center().x - drift, y: word.area.center().y, frames: 1 }
    fly(tab, edit twin, held_until_wet(twin, aim, position, 5))
  }

  var ahead = copy twin, frames = 0
  while not ahead.has_arrived() {
    follow(edit ahead, shelter)
    frames += 1
  }

  fly(tab, edit twin, Move { ..shelter, frames })
  wait_for_the_reply(tab)
  twin
}

const shelter = Move { x: 380, y: 5, frames: 1 }

pub fn fly_and_wash(tab: BrowserTab, note: Note, unwanted: [Str], spared: [Str] = []) -> Flight {
  expect is_showing(tab, note)
  tab.click("Fly it")
  wash(tab, note, unwanted, spared: spared)
}

pub fn fly_unsteered(tab: BrowserTab) {
  tab.click("Fly it")
  wait_for_the_reply(tab)
}

pub fn hearts(tab: BrowserTab) -> Text { tab.name_of(css(".answer .hearts")) }
pub fn buttons(tab: BrowserTab) -> List<Text> { tab.texts(css(".cards button")) }
