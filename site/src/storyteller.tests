// Begins a page test partway through a story, by saving the letters that would have been flown.
import json
import test_tabs { BrowserTab }
import ./rules/archive { Archive }
import ./rules/correspondence { Flying, sent_as }
import ./rules/notes { Note }
import ./rules/stories
import ./rules/story { Chapter }

pub fn cake(chapter: Chapter) -> Note { stories.all[0].note(chapter) }

// Saves these letters of the cake's story, and opens the page again.
pub fn begin_with(tab: BrowserTab, letters: [(Chapter, Flying)]) {
  var archive = Archive()
  for (chapter, flying) in letters {
    expect archive.keep(stories.all[0], sent_as(stories.all[0], chapter, flying))
  }

  tab.store(:unsent, "letters", json.encode(archive))
  tab.reload()
}
